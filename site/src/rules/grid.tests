import ./helpers { at }

expect at("c4") == Square { column: 2, row: 3 } and at("c4").name() == "c4"
expect Direction.north.right() == :east and Direction.north.left() == :west
expect at("c4").next(:north) == at("c3") and at("c4").next(:east) == at("d4")

test "every square knows its place in the list" {
  for index, square in all_squares { expect square.is_in_room() and square.index() == index }
}

test "a bearing is from the cat's point of view" {
  expect Pose { at: at("e4"), facing: :north }.bearing(at("f2"))
    == Bearing { forward: 2, rightward: 1 }
  expect Pose { at: at("e4"), facing: :east }.bearing(at("f2"))
    == Bearing { forward: 1, rightward: -2 }
  expect Pose { at: at("e4"), facing: :south }.bearing(at("f2"))
    == Bearing { forward: -2, rightward: -1 }
}
