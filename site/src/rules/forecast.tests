import ./helpers { draw_kitchen, plain_cat, route_from }

test "a forecast stops at the step that's asked for, or where the run ends" {
  kitchen = draw_kitchen(">....o")
  routes = [route_from("f1", "......."), route_from("c1", "v")]
  early = Forecast(kitchen, plain_cat, routes, 2)
  expect early.fate(0) == :loose and early.last_step_of(0) == 2

  late = Forecast(kitchen, plain_cat, routes, 7)
  expect late.fate(0) == :caught and late.last_step_of(0) == 5
  expect late.fate(1) == :loose and late.last_step_of(1) == 7
}
