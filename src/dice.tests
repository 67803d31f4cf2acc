// Draws the parts of random requests, from few enough names that they often meet.
import random
import ./model { Edit, Freeze }

pub type Dice { rng: random.Rng, pub readonly computers: List<Text> }

// A small office has more collisions, and a large one has longer chains of groups.
pub fn Dice.new(seed: u64) -> Dice {
  var rng = random.new(seed)
  count = [5, 8, model.computers.size][rng.below(3)]
  Dice { rng, computers: model.computers[..count] }
}

pub fn Dice.below(edit self, limit: Int) -> Int { @rng.below(limit) }

pub fn Dice.one_of(edit self, choices: [Text]) -> Text { choices[@below(choices.size)] }

pub fn Dice.some_of(edit self, choices: [Text], at_least: Int) -> List<Text> {
  count = at_least + @below(3)
  Set.of(List.filled_by(count, _ => @one_of(choices))).keys()
}

pub fn Dice.computer(edit self) -> Text { @one_of(@computers) }

// The edits that an office starts from.
pub fn Dice.inventory(edit self) -> List<Edit> {
  names = copy @computers
  names.map(name => Edit.computer(name, @some_of(model.needs, 0)))
    + @some_of(model.needs, 0).map(need => Edit.finding(need, "compatible"))
}

// Makes every computer a desk, four to a counter, which can spare one or two.
pub fn Dice.counters(edit self) -> List<Edit> {
  names = copy @computers
  List.filled_by(names.size.ceil_div(4), i => {
    desks = names[4 * i..].first_items(4)
    Edit.counter(model.counters[i], max(desks.size - 1 - @below(2), 0), desks)
  })
}

pub fn Dice.change(edit self) -> Edit {
  match @below(14) {
    0 | 1 => :computer(@computer(), @some_of(model.needs, 0))
    2 | 3 => :finding(
      @one_of(model.needs),
      @one_of(["compatible", "compatible", "compatible", "incompatible", "untested"]),
    )
    4 | 5 => :group(@one_of(model.groups), @some_of(@computers, 1))
    6 | 7 => :counter(@one_of(model.counters), @below(3), @some_of(@computers, 2))
    8 => :remove_computer(@computer())
    9 => :remove_group(@one_of(model.groups))
    10 => :remove_counter(@one_of(model.counters))
    11 | 12 => :freeze(@one_of(model.freezes), @freeze())
    else => :remove_freeze(@one_of(model.freezes))
  }
}

pub fn Dice.change_of_needs(edit self) -> Edit {
  computer = @one_of(model.computers[..2])
  match @below(8) {
    0 => :remove_computer(computer)
    1..=3 => :computer(computer, @some_of(model.needs, 0))
    else => :finding(@one_of(model.needs), @one_of(["compatible", "incompatible", "untested"]))
  }
}

pub fn Dice.freeze(edit self) -> Freeze {
  weeks = model.weeks[@below(model.weeks.size)..].first_items(1 + @below(3))
  Freeze { first: weeks[0], last: weeks[weeks.size - 1], named: @some_of(@computers, 0) }
}
