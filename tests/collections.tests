import /crewboat { Director }
import /rules/orders { Notice }
import ./fixtures { all_aboard, calm_until, miles_out, put_to_work, schedule }
import ./readme_farm { at_a1, both_on_a1, harbor }

fn two_teams_out() -> Director {
  var director = all_aboard()
  director.set_forecast(calm_until(600))
  put_to_work(edit director, "A", ["Ana", "Ben"], 120)
  put_to_work(edit director, "B", ["Cai"], 240)
  director
}

test "each team is collected when it has finished and packed up" {
  var director = two_teams_out()
  orders = director.orders(50, miles_out(6))
  expect schedule(orders) == ["140 collect from A", "260 collect from B"]
  expect orders.notices["A"] == Notice { pack_up_at: 120, collect_at: 140 }
  expect orders.window_end == 600 and orders.at_risk.is_empty()
}

test "an overrun delays a collection, but not into the margin" {
  var director = two_teams_out()
  director.report_progress(100, "B", 200)
  expect schedule(director.orders(100, miles_out(6)))[1] == "320 collect from B"
  director.report_progress(110, "B", 900)
  expect schedule(director.orders(110, miles_out(6)))[1] == "560 collect from B"
}

test "a worse forecast brings collections forward" {
  var director = two_teams_out()
  director.set_forecast(calm_until(150))
  orders = director.orders(50, miles_out(6))
  expect schedule(orders) == ["90 collect from A", "110 collect from B"]
  expect orders.notices["B"] == Notice { pack_up_at: 90, collect_at: 110 }
}

test "the margin is used up before anyone is called at risk" {
  var director = two_teams_out()
  director.set_forecast(calm_until(100))
  expect director.orders(50, miles_out(6)).at_risk.is_empty()

  director.set_forecast(calm_until(99))
  orders = director.orders(50, miles_out(6))
  expect schedule(orders) == ["70 collect from A", "90 collect from B"]
  expect orders.at_risk == ["Cai"]
}

test "with no forecast everyone is at risk, and is still fetched" {
  var director = two_teams_out()
  director.set_forecast([])
  orders = director.orders(50, miles_out(6))
  expect orders.stops.size == 2 and orders.at_risk == ["Ana", "Ben", "Cai"]
}

test "asking again doesn't restart a team's packing" {
  var director = two_teams_out()
  _ = director.orders(50, miles_out(6))
  for now in [125, 126, 140] {
    expect director.orders(now, miles_out(6)).notices["A"]
      == Notice { pack_up_at: 120, collect_at: 140 }
  }
}

test "a team that's packing goes back to work only if that's worthwhile" {
  var director = two_teams_out()
  director.set_forecast(calm_until(150))
  _ = director.orders(50, miles_out(6))

  // Even if it were collected last, it would only get 29 minutes.
  director.set_forecast(calm_until(164))
  expect director.orders(75, miles_out(6)).notices["A"] == Notice { pack_up_at: 70, collect_at: 90 }

  // The team stopped at 70, with 50 minutes to go.
  director.set_forecast(calm_until(600))
  expect director.orders(75, miles_out(6)).notices["A"]
    == Notice { pack_up_at: 125, collect_at: 145 }
}

test "someone who steps on late gets their own time to pack up" {
  var director = two_teams_out()
  _ = director.orders(50, miles_out(6))
  director.report_transfer(135, "Dee", :aboard, :on_turbine("A"))
  director.set_forecast([])
  orders = director.orders(135, miles_out(6))
  expect orders.notices["A"] == Notice { pack_up_at: 135, collect_at: 155 }
}

test "someone who was left behind is collected" {
  var director = two_teams_out()
  _ = director.orders(50, miles_out(6))
  director.close_job("A")
  director.report_transfer(145, "Ana", :on_turbine("A"), :aboard)
  expect schedule(director.orders(160, miles_out(7)))[0] == "170 collect from A"
}

test "one wrong time doesn't stop the director" {
  var director = two_teams_out()
  expect director.orders(10_000_000_000, miles_out(6)).at_risk.size == 3
  expect schedule(director.orders(50, miles_out(6))) == ["70 collect from A", "90 collect from B"]
}

test "one wrong time during a stop doesn't put off the other collections" {
  var director = two_teams_out()
  director.close_job("A")
  _ = director.orders(40, miles_out(6))
  _ = director.begin_stop(60, :collect("A"))
  _ = director.orders(10_000_000_000, miles_out(6))
  orders = director.orders(62, miles_out(6))
  expect orders.under_way?.end == 70 and orders.at_risk.is_empty()
  expect schedule(orders) == ["82 collect from B"]
}

test "a wrong time for the start of a stop doesn't put off the other collections" {
  var director = two_teams_out()
  director.close_job("A")
  _ = director.orders(40, miles_out(6))
  _ = director.begin_stop(10_000_000_000, :collect("A"))
  orders = director.orders(62, miles_out(6))
  expect orders.under_way?.end == 72 and orders.at_risk.is_empty()
  expect schedule(orders) == ["82 collect from B"]
}

test "a team packs up at once in an alarm, so the boat can use any time that it gains" {
  var director = both_on_a1()
  director.set_forecast(calm_until(130))
  alarm = director.orders(100, harbor)
  expect alarm.at_risk == ["Ana", "Ben"]
  expect alarm.notices["A1"] == Notice { pack_up_at: 100, collect_at: 130 }

  early = director.orders(120, at_a1)
  expect schedule(early) == ["120 collect from A1"] and early.at_risk.is_empty()
}

test "an alarm is for every team, and one that has begun packing keeps its time" {
  var director = two_teams_out()
  _ = director.orders(50, miles_out(6))
  director.set_forecast(calm_until(160))
  orders = director.orders(130, miles_out(4))
  expect orders.at_risk == ["Cai"]
  expect orders.notices["A"] == Notice { pack_up_at: 120, collect_at: 150 }
  expect orders.notices["B"] == Notice { pack_up_at: 130, collect_at: 170 }
}
