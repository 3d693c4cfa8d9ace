import ./helpers { at, draw_kitchen, route_from }

expect route_from("a1", ">.v").squares() == ["a1", "b1", "b1", "b2"].map(name => at(name))

test "a legal route starts at a hole, keeps to the floor, and is neither empty nor too long" {
  kitchen = draw_kitchen("o.#")
  expect route_from("a1", ">v>").is_legal(kitchen)
  expect route_from("a1", ".".repeat(18)).is_legal(kitchen)
  for marks in ["", ">>", "^v", ".".repeat(19)] {
    expect not route_from("a1", marks).is_legal(kitchen)
  }

  expect not route_from("b1", "v").is_legal(kitchen)
}
