import /crewboat { Director }
import /rules/orders { Notice }
import /rules/stop { Task }
import ./fixtures { calm_until }
import ./readme_farm { at_a1, both_on_a1, ready_at_a1 }

test "a report that's keyed in late is recorded, and no work is counted twice" {
  var director = both_on_a1()
  director.report_transfer(50, "Cai", :aboard, :ashore)
  expect director.whereabouts().get("Cai") == :ashore
  expect director.orders(100, at_a1).notices["A1"].pack_up_at == 240
}

test "orders that are asked for at a time in the past don't hide an alarm" {
  var director = both_on_a1()
  director.set_forecast(calm_until(120))
  _ = director.orders(10, at_a1)
  orders = director.orders(100, at_a1)
  expect orders.notices["A1"] == Notice { pack_up_at: 100, collect_at: 120 }
  expect orders.at_risk == ["Ana", "Ben"]
}

type Past = Int where 0 <= it < 100
type Span = Int where 0 <= it <= 300

// The calls that take a time, apart from those that return orders.
type Report = transfer | assignment | progress | request | delivery | end_of_stop

fn report(edit director: Director, what: Report, now: Int) {
  match what {
    :transfer => director.report_transfer(now, "Cai", :aboard, :on_turbine("A1"))
    :assignment => director.assign_job(now, "A1", ["Ana"], 90)
    :progress => director.report_progress(now, "A1", 70)
    :request => director.request_parts(now, "A1", :boat)
    :delivery => director.report_parts_delivered(now, "A1")
    :end_of_stop => director.end_stop(now)
  }
}

test "any report with a time in the past is taken as made at the clock's time" (
  reports: List<(Report, Past)>,
  is_at_stop: Bool,
) {
  var late = both_on_a1()
  if is_at_stop { _ = late.begin_stop(100, :deliver_parts("A1")) }
  var prompt = copy late
  for (what, time) in reports {
    report(edit late, what, time) catch _ {}
    report(edit prompt, what, 100) catch _ {}
    expect late == prompt
  }
}

test "one wrong time for orders or a stop takes nothing off a team's work or its packing" (
  wrong: Past,
  is_stop: Bool,
  report_at: Span?,
  window: Span,
  pause: Span,
) {
  var director = both_on_a1()
  director.set_forecast(calm_until(window + 1))
  if is_stop {
    _ = director.begin_stop(wrong, :collect("A1"))
    director.end_stop(wrong)
  } else {
    _ = director.orders(wrong, at_a1)
  }

  now = 100 + pause / 3
  if report_at is some(time) {
    director.report_transfer(min(time, now), "Cai", :aboard, :ashore)
  }

  // They aren't known to have begun packing, and they had 140 minutes of work left at 100.
  var in_a_storm = copy director
  in_a_storm.set_forecast([])
  expect in_a_storm.orders(now, at_a1).notices["A1"]
    == Notice { pack_up_at: now, collect_at: now + 20 }

  director.set_forecast(calm_until(600))
  expect director.orders(now, at_a1).notices["A1"].pack_up_at == now + 140

  // From then on their work counts again.
  expect director.orders(now + 30, at_a1).notices["A1"].pack_up_at == now + 140
}

test "a team that had no notice doesn't count as packing from a time in the past" {
  var director = both_on_a1()
  director.report_transfer(100, "Cai", :aboard, :on_turbine("A1"))
  director.set_forecast([])
  _ = if each(false, true) {
    director.orders(10, at_a1)
  } else {
    director.begin_stop(10, :collect("A1"))
  }

  expect director.orders(110, at_a1).notices["A1"] == Notice { pack_up_at: 110, collect_at: 130 }
}

test "orders that set the clock back can still send a team back to work" {
  var director = both_on_a1()
  director.set_forecast([])
  _ = director.orders(100, at_a1)
  director.set_forecast(calm_until(600))
  expect director.orders(10, at_a1).notices["A1"].pack_up_at == 150

  director.set_forecast([])
  expect director.orders(120, at_a1).notices["A1"] == Notice { pack_up_at: 120, collect_at: 140 }
}

test "a report with a time far in the future blocks nothing" {
  var director = both_on_a1()
  director.report_transfer(1_000_000, "Cai", :aboard, :ashore)
  orders = director.orders(101, at_a1)
  expect orders.at_risk.is_empty() and orders.window_end == 600

  director.report_progress(102, "A1", 138)
  for now in [102, 130] {
    expect director.orders(now, at_a1).notices["A1"].pack_up_at == 240
  }
}

// Ana has a job on A1, which is halted, and orders were last asked for at `clock`.
fn waiting_at_a1(clock: Int) -> Director {
  var director = ready_at_a1(minutes: 600)
  _ = director.orders(clock, at_a1)
  director
}

test "any stop but a collection is refused before the clock, and cleared on it" {
  var director = waiting_at_a1(30)
  task = each(Task.drop_off("A1"), :deliver_parts("A1"), :load_parts)
  expect director.begin_stop(29, task) fails :before_clock(30)
  expect director.begin_stop(30, task).under_way?.start == 30
}

test "a mistyped time doesn't get a drop-off past the weather" {
  var director = waiting_at_a1(30)
  director.report_progress(590, "A1", 600)
  expect director.begin_stop(590, :drop_off("A1")) fails :no_time_to_collect
  expect director.begin_stop(59, :drop_off("A1")) fails :before_clock(590)
}

test "the clock is given as the reason after any other but the weather" {
  var director = waiting_at_a1(30)
  director.set_forecast([])
  expect director.begin_stop(29, :drop_off("A1")) fails :before_clock(30)
  expect director.begin_stop(29, :drop_off("Z")) fails :unknown_turbine("Z")
  director.report_transfer(30, "Ana", :aboard, :ashore)
  expect director.begin_stop(29, :drop_off("A1")) fails :recorded_elsewhere("Ana", :ashore)
  director.report_running("A1")
  expect director.begin_stop(29, :drop_off("A1")) fails :not_halted("A1")
  director.close_job("A1")
  expect director.begin_stop(29, :deliver_parts("A1")) fails :no_job("A1")
  _ = director.begin_stop(30, :collect("A1"))
  expect director.begin_stop(29, :load_parts) fails :stop_under_way(:collect("A1"))
}

test "a clock that ran ahead only holds up a drop-off until orders are asked for" {
  var director = waiting_at_a1(30)
  director.report_transfer(1_000_000, "Cai", :aboard, :ashore)
  expect director.begin_stop(31, :drop_off("A1")) fails :before_clock(1_000_000)
  _ = director.orders(31, at_a1)
  expect director.begin_stop(31, :drop_off("A1")).under_way?.start == 31
}
