import /crewboat { Director }
import ./fixtures { all_aboard, everyone, small_farm }

test "everyone needs a name of their own and a seat" {
  expect Director.new(small_farm(), ["Ana", "Ben", "Ana"]) fails :named_twice("Ana")
  expect Director.new(small_farm(), everyone + ["Gus"]) fails :too_few_seats
  expect Director.new(small_farm(), []).whereabouts().is_empty()
}

test "a transfer moves one technician" {
  var director = all_aboard()
  director.report_transfer(0, "Ana", :aboard, :on_turbine("A"))
  expect director.whereabouts().get("Ana") == :on_turbine("A")
  expect director.whereabouts().values().count(place => place == :aboard) == 5
}

test "a misheard name doesn't take someone off another turbine" {
  var director = all_aboard()
  director.report_transfer(0, "Ana", :aboard, :on_turbine("A"))
  expect director.report_transfer(0, "Ana", :on_turbine("B"), :aboard) fails :recorded_elsewhere(
    "Ana",
    :on_turbine("A"),
  )
  expect director.whereabouts().get("Ana") == :on_turbine("A")
}

test "unknown names are refused" {
  var director = all_aboard()
  expect director.report_transfer(0, "Gus", :aboard, :ashore) fails :unknown_technician("Gus")
  expect director.report_transfer(0, "Ana", :aboard, :on_turbine("Z")) fails :unknown_turbine("Z")
}
