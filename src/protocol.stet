// Parses a line into a request. README.md lists the commands.
import time
import ./inventory { Edit }
import ./limits
import ./names { Name, Names, Need }
import ./rejection { Rejection }
import ./schedule { Withdrawal }
import ./state { Finding, Freeze }
import ./weeks { Period, Week }

// What a line outside a load may be.
pub type Line = load | end | request(Request) | unknown

pub type Request =
  | record(Edit)
  | query(Query)
  | assume(List<Need>)
  | retract(List<Need>)
  | pin(computer: Name, week: Week)
  | unpin(computer: Name)
  | reset
  | plan(calendar: List<Week>, max_size: Size)
  | commit(week: Week?, portion: Portion)  // With no week, every wave of the draft.
  | withdraw(Withdrawal)

// How much of each chosen wave a commit books.
pub type Portion = whole | tested

pub type Query =
  | computer(Name)
  | group(Name)
  | counter(Name)
  | freeze(Name)
  | list(Catalog)
  | assumed
  | pins
  | ready
  | newly_ready
  | blockers(count: Size?)
  | draft
  | waves

pub type Catalog = computers | groups | counters | findings | freezes

// Returns the token, which keeps its case.
pub fn parse_login(line: [u8]) -> Text? {
  [command, token] = (try line.utf8()).words().list() else return none
  if command.equals_no_case_ascii("login") { token } else { none }
}

pub fn begins_load(line: [u8]) -> Bool { line.trim().equals_no_case_ascii("load") }
pub fn ends_load(line: [u8]) -> Bool { line.trim().equals_no_case_ascii("end") }

// Parses a line that's outside any load.
pub fn parse_line(line: [u8]) -> Line {
  if ends_load(line) { return :end }
  if begins_load(line) { return :load }
  if parse_request(line) is some(request) { :request(request) } else { :unknown }
}

// Parses one of the lines between LOAD and END.
pub fn parse_edit(line: [u8]) -> Edit {
  some(:record(change)) =
    parse_request(line) else fail Rejection(:bad, "a load holds only edits to the inventory")
  change
}

// Returns none if there's no such command, and fails if its arguments are wrong.
fn parse_request(line: [u8]) -> Request? {
  text = line.utf8_lossy().lower_ascii()
  words = text.words().list()
  match words[..] {
    ["computer", name, ..] => :record(:computer(parse_name(name), parse_needs(words[2..])))
    ["finding", need, finding] => :record(:finding(parse_need(need), parse_finding(finding)))
    ["group", name, _, ..] => :record(:group(parse_name(name), parse_names(words[2..])))
    ["counter", name, required, _, ..] => :record(
      :counter(
        parse_name(name),
        parse_number(required, 0, limits.max_desks_per_counter),
        parse_names(words[3..]),
      )
    )
    ["freeze", name, first, last, ..] =>
      :record(:freeze(parse_name(name), parse_freeze(first, last, words[4..])))
    ["remove", "computer", name] => :record(:remove_computer(parse_name(name)))
    ["remove", "group", name] => :record(:remove_group(parse_name(name)))
    ["remove", "counter", name] => :record(:remove_counter(parse_name(name)))
    ["remove", "freeze", name] => :record(:remove_freeze(parse_name(name)))
    ["list", word] if Catalog.from_name(word) is some(catalog) => :query(:list(catalog))
    ["show", "computer", name] => :query(:computer(parse_name(name)))
    ["show", "group", name] => :query(:group(parse_name(name)))
    ["show", "counter", name] => :query(:counter(parse_name(name)))
    ["show", "freeze", name] => :query(:freeze(parse_name(name)))
    ["assume", _, ..] => :assume(parse_needs(words[1..]))
    ["retract", _, ..] => :retract(parse_needs(words[1..]))
    ["reset"] => :reset
    ["assumed"] => :query(:assumed)
    ["pin", computer, week] => :pin(parse_name(computer), parse_week(week))
    ["unpin", computer] => :unpin(parse_name(computer))
    ["pins"] => :query(:pins)
    ["ready"] => :query(:ready)
    ["ready", "new"] => :query(:newly_ready)
    ["blockers"] => :query(:blockers(none))
    ["blockers", count] => :query(:blockers(parse_number(count, 1, limits.max_needs)))
    ["plan", first, count, size] =>
      :plan(parse_calendar(first, count), parse_number(size, 1, limits.max_computers))
    ["draft"] => :query(:draft)
    ["commit", choice] => :commit(parse_week_or_all(choice), :whole)
    ["commit", choice, "tested"] => :commit(parse_week_or_all(choice), :tested)
    ["waves"] => :query(:waves)
    ["withdraw", "wave", week] => :withdraw(:wave(parse_week(week)))
    ["withdraw", "computer", name] => :withdraw(:unit(parse_name(name)))
    [command, ..] if usage(command) is some(form) => fail Rejection(:bad, "usage: {form}")
    else => none
  }
}

table usage(command: Str) -> Str? {
  "computer" => "COMPUTER name [need...]"
  "show"     => "SHOW COMPUTER|GROUP|COUNTER|FREEZE name"
  "finding"  => "FINDING need compatible|incompatible|untested"
  "group"    => "GROUP name computer..."
  "counter"  => "COUNTER name required computer..."
  "freeze"   => "FREEZE name first-week last-week [computer...]"
  "remove"   => "REMOVE COMPUTER|GROUP|COUNTER|FREEZE name"
  "list"     => "LIST COMPUTERS|GROUPS|COUNTERS|FINDINGS|FREEZES"
  "assume"   => "ASSUME need..."
  "retract"  => "RETRACT need..."
  "reset"    => "RESET"
  "assumed"  => "ASSUMED"
  "pin"      => "PIN computer week"
  "unpin"    => "UNPIN computer"
  "pins"     => "PINS"
  "ready"    => "READY [NEW]"
  "blockers" => "BLOCKERS [count]"
  "plan"     => "PLAN first-week weeks computers-per-week"
  "draft"    => "DRAFT"
  "commit"   => "COMMIT week|ALL [TESTED]"
  "waves"    => "WAVES"
  "withdraw" => "WITHDRAW WAVE week, or WITHDRAW COMPUTER name"
  else       => none
}

fn parse_name(word: Str) -> Name {
  Name.of(word)
    else fail Rejection(:bad, "a name is 1 to {limits.max_name_size} of a-z 0-9 - _ . +")
}

fn parse_names(words: [Str]) -> Names {
  Set.of(words.map(word => parse_name(word))).keys().sorted()
}

fn parse_need(word: Str) -> Need {
  Need.of(word) else fail Rejection(:bad, "a need is app:NAME or device:NAME")
}

fn parse_needs(words: [Str]) -> List<Need> { Set.of(words.map(word => parse_need(word))).keys() }

fn parse_finding(word: Str) -> Finding {
  Finding.from_name(word)
    else fail Rejection(:bad, "a finding is compatible, incompatible or untested")
}

fn parse_number(word: Str, low: Size, high: Size) -> Size {
  if word.parse_digits(10) is some(number) and low <= number <= high { return number }
  fail Rejection(:bad, "expected a number from {low} to {high}")
}

fn parse_week(word: Str) -> Week {
  if time.Date.read(word) is some(date) and Week.of(date) is some(week) { return week }
  fail Rejection(:bad, "a week is its Monday, as YYYY-MM-DD")
}

fn parse_week_or_all(word: Str) -> Week? {
  if word == "all" { none } else { parse_week(word) }
}

fn parse_freeze(first_word: Str, last_word: Str, named: [Str]) -> Freeze {
  (first, last) = (parse_week(first_word), parse_week(last_word))
  if last < first { fail Rejection(:bad, "the last week is before the first") }
  computers: List<Name> = if named.is_empty() { [] } else { parse_names(named) }
  Freeze { period: Period { first, last }, computers }
}

fn parse_calendar(first: Str, count: Str) -> List<Week> {
  weeks.consecutive(parse_week(first), parse_number(count, 1, limits.max_weeks_per_plan))
    else fail Rejection(:bad, "the calendar ends in 9999")
}
