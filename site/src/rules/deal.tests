import ./helpers { draw_kitchen, plain_cat }

test "a kitchen with no safe route isn't dealt" {
  expect Deal.of(draw_kitchen(">#.o\n##"), plain_cat) is none
  expect Deal.of(draw_kitchen("o.>"), plain_cat)?.safe_route.moves.size == 2
}

test "a number always deals the same kitchen, and the next deals another" {
  expect deal(7) == deal(7)
  expect deal(7).kitchen != deal(8).kitchen
}

test "the safe route is long, and would fail against nine cats in ten" {
  for number in 1..=12 {
    dealt = deal(number)
    fooled = all_cats.count(
      cat => solver.fate_of_first(dealt.kitchen, cat, [dealt.safe_route]) == :at_collar
    )
    expect 4 <= fooled <= 100 and dealt.safe_route.moves.size >= 7
  }
}
