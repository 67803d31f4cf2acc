// Carries out requests. A write returns only once it's on disk, and a read sees only what's on
// disk.
import cores
import time
import server/listener
import server/rules
import server/saved_state
import ./inventory
import ./names { Need }
import ./packing { Wave }
import ./promises
import ./protocol { Request }
import ./reports
import ./schedule { Withdrawal }
import ./session { Session }
import ./state { database, State }
import ./weeks { Week }

// With just these ports, sessions have nothing in common but the saved State.
pub fn respond(edit session: Session, request: Request) -> Text
    uses saved_state.Store, Clock, Log, Random, tasks {
  // Nothing of a session reaches that State, except the waves that it commits.
  claim before saved_state.Database.change(_, _, _) {
    request is :record(_) | :commit(_, _) | :withdraw(_)
  }

  claim before inventory.apply(_, change, _) { request == :record(change) }
  claim before commit_whole(_, week) { request == :commit(week, :whole) }
  claim before commit_tested(_, week) { request == :commit(week, :tested) }
  claim before withdraw(_, withdrawal) { request == :withdraw(withdrawal) }

  // A plan is made from all of this session's pins.
  claim before packing.pack(_, _, pins, _, _) { identical(pins, (old session).pins) }

  // A write that's confirmed was carried out.
  claim if succeeds and request is :record(_) { inventory.apply returned _ }
  claim if succeeds and request is :commit(_, :whole) { commit_whole returned _ }
  claim if succeeds and request is :commit(_, :tested) { commit_tested returned _ }
  claim if succeeds and request is :withdraw(_) { withdraw returned _ }

  // A write is one change, which is saved if it's confirmed. A refusal changes nothing.
  claim saved_state.Database.change.calls.size <= 1
  claim if succeeds and request is :record(_) | :commit(_, _) | :withdraw(_) {
    saved_state.Database.change returned _
  }

  claim if fails { identical(session, old session) }
  claim if fails { saved_state.Database.change never returned _ }

  match request {
    :record(change) => database.change(rules.no_caller(), (state, tx) => {
      inventory.apply(edit state, change, time.date(tx.now))
      reports.confirm_edits(state, change.bad_news())
    })
    :query(query) => {
      today = time.date(Clock.now())
      study(state => reports.answer(state, session, query, today))
    }
    :assume(fixes) => {
      session.assume(database.state(), fixes)
      "OK"
    }
    :retract(fixes) => {
      session.retract(fixes)
      "OK"
    }
    :pin(computer, week) => {
      session.pin(database.state(), computer, week, time.date(Clock.now()))
      "OK"
    }
    :unpin(computer) => {
      session.unpin(computer)
      "OK"
    }
    :reset => {
      session.reset()
      "OK"
    }
    :plan(calendar, max_size) => {
      weeks.check_not_over(calendar[0], time.date(Clock.now()))
      session.draft = study(state => {
        packing.pack(state, session.assumed, session.pins, calendar, max_size)
      })

      reports.list_draft(session.draft)
    }
    :commit(week, :whole) => commit_whole(edit session, week)
    :commit(week, :tested) => commit_tested(edit session, week)
    :withdraw(withdrawal) => withdraw(session, withdrawal)
  }
}

// Applies all of these edits, or none of them.
pub fn load(lines: [List<u8>]) -> Text {
  claim saved_state.Database.change.calls.size <= 1
  claim succeeds == (saved_state.Database.change returned _)
  claim if succeeds { apply_lines(lines: lines) returned _ }

  database.change(rules.no_caller(), (state, tx) => {
    bad_news = apply_lines(edit state, lines, time.date(tx.now))
    reports.confirm_edits(state, bad_news)
  })
}

// Returns the needs that any of the lines finds incompatible or untested.
fn apply_lines(edit state: State, lines: [List<u8>], today: time.Date) -> List<Need> {
  claim identical(state.bookings, old state.bookings)
  claim if succeeds { promises.edits_safely(old state, state, today) }
  claim if succeeds { inventory.apply never failed }
  claim if succeeds {
    inventory.apply.calls.size == lines.count(line => not line.trim().is_empty())
  }

  var bad_news = List<Need>()
  for index, line in lines {
    // A load keeps the rules because each of its lines does.
    invariant promises.edits_safely(old state, state, today)

    if line.trim().is_empty() { continue }
    change = protocol.parse_edit(line) catch e { fail e.at_line(index + 1) }
    inventory.apply(edit state, change, today) catch e { fail e.at_line(index + 1) }
    bad_news.append(change.bad_news())
  }

  bad_news
}

fn commit_whole(edit session: Session, week: Week?) -> Text {
  spec drafted = (old session).draft.waves
  claim before schedule.commit(_, chosen, _) { promises.are_chosen(drafted, week, chosen) }
  claim schedule.commit_tested never called
  claim if succeeds { schedule.commit returned _ }

  // The draft loses just the computers that were booked.
  claim identical(session.draft.left_out, (old session).draft.left_out)
  claim if succeeds {
    promises.keeps_held(drafted, session.draft.waves, week, Set())
  }

  waves = session.draft.choose(week)
  database.change(rules.no_caller(), (state, tx) => {
    schedule.commit(edit state, waves, time.date(tx.now))
  })

  session.draft.remove(week)
  log_commit(session, waves)
  reports.confirm_commit(waves)
}

fn commit_tested(edit session: Session, week: Week?) -> Text {
  spec drafted = (old session).draft.waves
  claim before schedule.commit_tested(_, chosen, _) { promises.are_chosen(drafted, week, chosen) }
  claim if succeeds { schedule.commit returned _ }

  // The draft loses just the computers that were booked.
  claim identical(session.draft.left_out, (old session).draft.left_out)
  claim if succeeds {
    any schedule.commit_tested returned split {
      promises.keeps_held(drafted, session.draft.waves, week, split.held)
    }
  }

  waves = session.draft.choose(week)
  split = database.change(rules.no_caller(), (state, tx) => {
    schedule.commit_tested(edit state, waves, time.date(tx.now))
  })

  session.draft.keep_held(week, split.held)
  log_commit(session, split.booked)
  reports.confirm_tested_commit(split)
}

fn log_commit(session: Session, booked: [Wave]) {
  for wave in booked {
    Log.line("{session.planner} committed {wave.computers.size} computers for {wave.week}")
  }
}

fn withdraw(session: Session, withdrawal: Withdrawal) -> Text {
  claim before schedule.withdraw(_, chosen) { chosen == withdrawal }
  claim if succeeds { schedule.withdraw returned _ }

  computers =
    database.change(rules.no_caller(), (state, _) => { schedule.withdraw(edit state, withdrawal) })

  Log.line("{session.planner} withdrew {computers.size} computers, including {computers[0]}")
  reports.confirm_withdrawal(computers)
}

// Runs long work on one snapshot of the State, while other connections are served.
fn study<T: Copy + Owned, E: Copy>(work: pure fn(State) -> T fails E) -> T {
  state = database.state()
  cores.compute(() => work(state)) else fail listener.EndReason.aborted
}
