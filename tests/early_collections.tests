// Collections that begin before their team has packed up.

import /crewboat { Director }
import /rules/orders { Notice, Orders }
import ./fixtures { calm_until, schedule }
import ./readme_farm { ana_up, at_a1, drop_off_at_a1, ready_at_a1 }

// Ana is on A1 and Ben is on A2. Both have hours of work left, and neither is packing.
fn both_at_work() -> Director {
  var director = ana_up()
  director.assign_job(40, "A2", ["Ben"], 400)
  director.report_transfer(40, "Ben", :aboard, :on_turbine("A2"))
  director.report_halted("A2")
  _ = director.orders(50, at_a1)
  director
}

fn report_ana_aboard(edit director: Director, now: Int) -> Orders {
  director.report_transfer(now, "Ana", :on_turbine("A1"), :aboard)
  director.orders(now, at_a1)
}

test "an alarm doesn't stop when an early collection's team is reported aboard" {
  var director = both_at_work()
  director.set_forecast(calm_until(150))
  for orders in [director.begin_stop(100, :collect("A1")), report_ana_aboard(edit director, 121)] {
    expect orders.under_way?.end == 130 and schedule(orders)[0] == "145 collect from A2"
    expect orders.at_risk == ["Ben"]
  }
}

test "someone is still named as over hours when an early collection's team is reported aboard" {
  var director = both_at_work()
  director.set_shift_end("Ben", 165)
  for orders in [director.begin_stop(100, :collect("A1")), report_ana_aboard(edit director, 121)] {
    expect orders.home_at == 170 and orders.over_hours == ["Ben"]
  }
}

test "a collection's usual time begins when its team is off, if that's before it has packed up" {
  var director = both_at_work()
  director.set_forecast(calm_until(150))
  _ = director.begin_stop(100, :collect("A1"))
  for orders in [report_ana_aboard(edit director, 105), director.orders(112, at_a1)] {
    expect orders.under_way?.end == 115 and schedule(orders) == ["130 collect from A2"]
    expect orders.at_risk.is_empty()
  }
}

test "a count or a transfer that accounts for the last person starts a collection's usual time" {
  var director = ready_at_a1()
  drop_off_at_a1(edit director, [])
  expect director.begin_stop(40, :collect("A1")).under_way?.end == 70
  _ = director.orders(47, at_a1)
  if each(true, false) {
    director.report_head_count("A1", 0)
  } else {
    director.report_transfer(47, "Ana", :aboard, :ashore)
  }

  expect director.orders(50, at_a1).under_way?.end == 57
}

test "a collection from an empty turbine owes nothing to the one before" {
  var director = both_at_work()
  _ = director.begin_stop(100, :collect("A1"))
  _ = report_ana_aboard(edit director, 115)
  director.end_stop(115)
  _ = director.begin_stop(101, :collect("A1"))
  expect director.orders(110, at_a1).under_way?.end == 111
}

test "an early collection waits for the last of its team, and again for anyone who goes back up" {
  var director = ready_at_a1(["Ana", "Ben"])
  drop_off_at_a1(edit director, ["Ana", "Ben"])
  _ = director.orders(40, at_a1)
  expect director.begin_stop(100, :collect("A1")).under_way?.end == 130
  expect report_ana_aboard(edit director, 105).under_way?.end == 130

  director.report_transfer(110, "Ben", :on_turbine("A1"), :aboard)
  emptied = director.orders(110, at_a1)
  expect emptied.under_way?.end == 120 and emptied.notices.is_empty()

  director.report_transfer(112, "Ana", :aboard, :on_turbine("A1"))
  waiting = director.orders(112, at_a1)
  expect waiting.under_way?.end == 142
  expect waiting.notices["A1"] == Notice { pack_up_at: 112, collect_at: 132 }
}
