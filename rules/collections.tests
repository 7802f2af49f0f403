import /tests/fixtures { miles_out, small_farm }
import ./day { UnderWay }
import ./roster { Roster }

// At minute 30, Ana is on A and Ben is on C.
fn two_teams_out() -> Day {
  var roster = Roster.new(["Ana", "Ben"])
  roster.transfer("Ana", :ashore, :on_turbine("A"))
  roster.transfer("Ben", :ashore, :on_turbine("C"))
  Day { ..Day.new(small_farm(), roster), now: 30 }
}

fn schedule(order: [Text], day: Day) -> List<Text> {
  collect_in_order(order, day, miles_out(7)).map(stop => "{stop.start} {stop.task}")
}

test "the boat waits only for a team that hasn't packed up" {
  var day = two_teams_out()
  expect schedule(["C", "A"], day) == ["50 collect from C", "80 collect from A"]
  day.turbines["C"].pack_up_at = 0
  expect schedule(["C", "A"], day) == ["40 collect from C", "70 collect from A"]
}

test "an order that's wrong still has each team collected once" {
  expect schedule(["Z", "B", "C", "C"], two_teams_out())
    == ["50 collect from C", "80 collect from A"]
}

test "a team that's being dropped off is collected too" {
  landing = Stop { task: :drop_off("B"), position: miles_out(7), start: 25, end: 35 }
  expect schedule(["B"], Day { ..two_teams_out(), under_way: UnderWay { stop: landing } })
    == ["55 collect from B", "75 collect from A", "105 collect from C"]
}
