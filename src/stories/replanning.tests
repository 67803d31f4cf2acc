// Ann plans again and again as things change, and sees which units get the weeks.
import server/scenarios
import ../helpers { record, send, with_server }
import ../model_replies { listing }
import ./office

test "a unit with fewer unfrozen weeks goes first, unless it rests on an assumed fix"
    with scenarios {
  with_server(() => {
    office.set_up_new_computers()
    expect send("ann", "PLAN 2035-03-05 2 2") == listing([
      "week=2035-03-05 basis=tested computers=q1,q2",
      "week=2035-03-12 basis=tested computers=p1,p2",
    ])

    record(["COMPUTER q2 app:new", "ASSUME app:new"])
    expect send("ann", "PLAN 2035-03-05 2 2") == listing([
      "week=2035-03-05 basis=tested computers=p1,q1",
      "week=2035-03-12 basis=tested computers=p2",
      "left_out=no_room groups= computers=q2",
    ])
  })
}
