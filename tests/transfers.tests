import /crewboat { Director }
import ./fixtures { all_aboard, everyone, schedule, small_farm }
import ./readme_farm { ana_up, at_a1 }

test "everyone needs a name of their own and a seat" {
  expect Director.new(small_farm(), ["Ana", "Ben", "Ana"]) fails :named_twice("Ana")
  expect Director.new(small_farm(), everyone + ["Gus"]) fails :too_few_seats
  expect Director.new(small_farm(), []).whereabouts().is_empty()
}

test "a transfer moves one technician" {
  var director = all_aboard()
  director.report_transfer(0, "Ana", :aboard, :on_turbine("A"))
  expect director.whereabouts().get("Ana") == :on_turbine("A")
  expect director.whereabouts().values().count(place => place == :aboard) == 5
}

test "a misheard name doesn't take someone off another turbine" {
  var director = all_aboard()
  director.report_transfer(0, "Ana", :aboard, :on_turbine("A"))
  expect director.report_transfer(0, "Ana", :on_turbine("B"), :aboard) fails :recorded_elsewhere(
    "Ana",
    :on_turbine("A"),
  )
  expect director.whereabouts().get("Ana") == :on_turbine("A")
}

test "unknown names are refused" {
  var director = all_aboard()
  expect director.report_transfer(0, "Gus", :aboard, :ashore) fails :unknown_technician("Gus")
  expect director.report_transfer(0, "Ana", :aboard, :on_turbine("Z")) fails :unknown_turbine("Z")
}

test "someone who moves straight to a turbine with no job is fetched, and taken back to theirs" {
  var director = ana_up()
  _ = director.orders(40, at_a1)
  director.report_transfer(100, "Ana", :on_turbine("A1"), :on_turbine("A2"))
  orders = director.orders(100, at_a1)
  expect orders.turbines["A1"] == :stay_halted and orders.turbines["A2"] == :halt
  expect schedule(orders) == ["120 collect from A2", "145 drop off at A1", "515 collect from A1"]
  expect orders.notices.keys() == ["A2"] and orders.notices["A2"].pack_up_at == 100
}
