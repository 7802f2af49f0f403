import /crewboat { Director }
import /rules/orders { Notice }
import /rules/stop { Task }
import ./fixtures { calm_until, schedule }
import ./readme_farm { ana_up, at_a1, harbor, job_on_a1, ready_at_a1 }

// Ana's job on A1 is longer than any shift here, and the calm is longer still.
const long_job = 600
const long_calm = 2000

// Ana is on A1 and Ben is on A3, each with a long job.
fn ana_and_ben_up() -> Director {
  var director = ana_up(long_job, long_calm)
  director.assign_job(40, "A3", ["Ben"], long_job)
  director.report_transfer(40, "Ben", :aboard, :on_turbine("A3"))
  director
}

// Checks the orders at minute 0, from the harbor.
fn expect_day(edit director: Director, collect_at: Int, due_home: Int?, home_at: Int) {
  orders = director.orders(0, harbor)
  expect schedule(orders) == ["30 drop off at A1", "{collect_at} collect from A1"]
  expect orders.due_home == due_home and orders.home_at == home_at and orders.over_hours.is_empty()
}

test "the boat is home by the earliest shift end of anyone who isn't ashore" {
  var director = job_on_a1(["Ana"], long_job, long_calm)
  expect_day(edit director, collect_at: 660, due_home: none, home_at: 700)
  director.set_shift_end("Ana", 400)
  expect_day(edit director, collect_at: 360, due_home: 400, home_at: 400)
  director.set_shift_end("Cai", 300)
  expect_day(edit director, collect_at: 260, due_home: 300, home_at: 300)
  director.report_transfer(0, "Cai", :aboard, :ashore)
  expect_day(edit director, collect_at: 360, due_home: 400, home_at: 400)
  director.set_shift_end("Ana", none)
  expect_day(edit director, collect_at: 660, due_home: none, home_at: 700)

  // Cai's still stands.
  director.report_transfer(0, "Cai", :ashore, :aboard)
  expect_day(edit director, collect_at: 260, due_home: 300, home_at: 300)
}

test "only a known technician has a shift" {
  var director = job_on_a1(["Ana"], long_job, long_calm)
  expect director.set_shift_end("Dan", each(400, none)) fails :unknown_technician("Dan")
}

test "with no stops the boat sails home from where it is, and the very minute is in time" {
  var director = job_on_a1(["Ana"], long_job, long_calm)
  director.close_job("A1")
  for (name, end) in [("Ana", 130), ("Ben", 129), ("Cai", 0)] { director.set_shift_end(name, end) }
  orders = director.orders(100, at_a1)
  expect orders.home_at == 130 and orders.over_hours == ["Ben", "Cai"] and orders.at_risk.is_empty()
}

test "the boat sails home from a stop that's under way, once that has ended" {
  var director = job_on_a1(["Ana"], long_job, long_calm)
  director.close_job("A1")
  expect director.begin_stop(100, :collect("A3")).home_at == 170
  expect director.orders(115, harbor).home_at == 175
}

test "a drop-off needs time in the shift for some useful work" {
  var director = job_on_a1(["Ana"], long_job, long_calm)
  director.set_shift_end("Ana", 130)
  expect_day(edit director, collect_at: 90, due_home: 130, home_at: 130)

  director.set_shift_end("Ana", 129)
  orders = director.orders(0, harbor)
  expect orders.stops.is_empty() and orders.canceled_drop_offs == ["A1"] and orders.home_at == 0

  // Less will do if it finishes the job.
  director.report_progress(0, "A1", 29)
  expect_day(edit director, collect_at: 89, due_home: 129, home_at: 129)
}

test "a team works until it has to pack up for the trip home, or for the weather if that's sooner" {
  var director = ana_up(long_job, long_calm)
  director.set_shift_end("Ana", 400)
  expect director.orders(100, at_a1).notices["A1"] == Notice { pack_up_at: 340, collect_at: 360 }
  director.set_forecast(calm_until(399))
  expect director.orders(100, at_a1).notices["A1"] == Notice { pack_up_at: 339, collect_at: 359 }
}

test "parts are only fetched if the shift leaves time to use them" {
  var director = ana_up(long_job, long_calm)
  director.set_shift_end("Ana", 270)
  director.request_parts(100, "A1", :harbor)
  fetched = director.orders(100, at_a1)
  expect schedule(fetched) == ["130 load parts", "170 deliver parts to A1", "230 collect from A1"]
  expect fetched.home_at == 270

  director.set_shift_end("Ana", 269)
  orders = director.orders(100, at_a1)
  expect schedule(orders) == ["120 collect from A1"]
  expect orders.home_at == 160 and orders.over_hours.is_empty()
}

test "the far team is collected first if that gets the boat home sooner" {
  var director = ana_and_ben_up()
  director.set_shift_end("Ana", 210)
  orders = director.orders(100, at_a1)
  expect schedule(orders) == ["130 collect from A3", "170 collect from A1"]
  expect orders.home_at == 210 and orders.over_hours.is_empty()
  expect orders.notices["A3"].pack_up_at == 110 and orders.notices["A1"].pack_up_at == 150

  director.set_shift_end("Ana", 200)
  late = director.orders(100, at_a1)
  expect late.stops == orders.stops and late.over_hours == ["Ana"]
  expect late.notices.values().map(notice => notice.pack_up_at) == [100, 100]
}

test "the weather margin comes before a shift" {
  var director = ana_and_ben_up()
  director.set_shift_end("Ana", 210)
  director.set_forecast(calm_until(205))
  orders = director.orders(100, at_a1)
  expect schedule(orders) == ["120 collect from A1", "160 collect from A3"]
  expect orders.home_at == 230 and orders.over_hours == ["Ana"] and orders.at_risk.is_empty()
  expect orders.notices.values().map(notice => notice.pack_up_at) == [100, 100]
}

test "a shift changes no stop if no order keeps the margin, even when both fit the window" {
  var director = ana_and_ben_up()
  director.set_shift_end("Ana", 210)
  director.set_forecast(calm_until(199))
  expect schedule(director.orders(100, at_a1)) == ["120 collect from A1", "160 collect from A3"]
}

test "a drop-off is refused for the shift, unless the clock or the weather would refuse it" {
  var director = ready_at_a1(["Ana"], long_job, long_calm)
  director.set_shift_end("Ana", 99)
  expect director.begin_stop(30, :drop_off("A1")) fails :no_time_in_shift
  expect director.begin_stop(19, :drop_off("A1")) fails :before_clock(20)
  director.set_forecast(calm_until(99))
  expect director.begin_stop(30, :drop_off("A1")) fails :no_time_to_collect
}

test "a drop-off under way is canceled for as long as the boat can't be home when due" {
  var director = ready_at_a1(["Ana"], long_job, long_calm)
  director.set_shift_end("Ana", 100)
  cleared = director.begin_stop(30, :drop_off("A1"))
  expect schedule(cleared) == ["60 collect from A1"] and cleared.home_at == 100
  expect cleared.canceled_drop_offs.is_empty()

  director.set_shift_end("Ana", 99)
  for now in [32, 33] {
    orders = director.orders(now, at_a1)
    expect orders.canceled_drop_offs == ["A1"] and orders.over_hours == ["Ana"]
    expect schedule(orders) == ["60 collect from A1"]
  }

  director.set_shift_end("Ana", 100)
  expect director.orders(34, at_a1).canceled_drop_offs.is_empty()
}

test "a stop for parts is refused if the boat couldn't then be home when due" {
  var director = ana_up(long_job, long_calm)
  (task, home_at) = each((Task.deliver_parts("A1"), 160), (Task.load_parts, 180))
  director.set_shift_end("Cai", home_at - 1)
  expect director.begin_stop(100, task) fails :no_time_in_shift
  director.set_shift_end("Cai", home_at)
  expect director.begin_stop(100, task).home_at == home_at
}

test "someone who can't be home in time is named, and is still collected" {
  var director = ana_up(long_job, long_calm)
  director.set_shift_end("Ana", 400)
  expect director.orders(100, at_a1).notices["A1"] == Notice { pack_up_at: 340, collect_at: 360 }

  director.set_shift_end("Ana", 150)
  director.set_shift_end("Cai", 160)
  orders = director.orders(100, at_a1)
  expect orders.notices["A1"] == Notice { pack_up_at: 100, collect_at: 120 }
  expect orders.due_home == 150 and orders.home_at == 160
  expect orders.over_hours == ["Ana"] and orders.at_risk.is_empty()
  expect director.begin_stop(120, :collect("A1")).under_way?.end == 130
}

test "every team packs up while anyone is over hours, and one that has begun keeps its time" {
  var director = ana_and_ben_up()
  director.set_shift_end("Cai", 210)
  _ = director.orders(100, at_a1)

  // The boat hasn't set off.
  orders = director.orders(115, at_a1)
  expect orders.over_hours == ["Cai"]
  expect orders.notices["A3"] == Notice { pack_up_at: 110, collect_at: 145 }
  expect orders.notices["A1"] == Notice { pack_up_at: 115, collect_at: 185 }
}

test "a team that's packing for a shift goes back to work only if that's worthwhile" {
  var director = ana_up(long_job, long_calm)
  director.set_shift_end("Ana", 0)
  _ = director.orders(100, at_a1)
  director.set_shift_end("Ana", 194)
  expect director.orders(105, at_a1).notices["A1"] == Notice { pack_up_at: 100, collect_at: 120 }
  director.set_shift_end("Ana", 195)
  expect director.orders(105, at_a1).notices["A1"] == Notice { pack_up_at: 135, collect_at: 155 }
}
