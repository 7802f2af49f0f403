import /rules/orders { Notice }
import ./fixtures { at_a1, both_on_a1, calm_until }

test "a report that's keyed in late is recorded, and no work is counted twice" {
  var director = both_on_a1()
  director.report_transfer(50, "Cai", :aboard, :ashore)
  expect director.whereabouts().get("Cai") == :ashore
  expect director.orders(100, at_a1).notices["A1"].pack_up_at == 240
}

test "orders that are asked for at a time in the past don't hide an alarm" {
  var director = both_on_a1()
  director.set_forecast(calm_until(120))
  _ = director.orders(10, at_a1)
  orders = director.orders(100, at_a1)
  expect orders.notices["A1"] == Notice { pack_up_at: 100, collect_at: 120 }
  expect orders.at_risk == ["Ana", "Ben"]
}
