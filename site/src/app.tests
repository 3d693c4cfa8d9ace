import test_tabs { css, open_tab, wait }
import ./rules/deal
import ./rules/grid

with test_tabs

test "the plan shows every rug, creaky board, hole and piece of furniture where the rules have it" {
  tab = open_tab("/")
  kitchen = deal.deal(1).kitchen
  for square in grid.all_squares {
    tile = kitchen.tile(square)
    expect (tab.count(css("#board [data-rug={square.name()}]")) == 1) == (tile == :rug)
    expect (tab.count(css("[data-creaky={square.name()}]")) == 1) == (tile == :creaky)
    expect (tab.count(css("[data-hole={square.name()}]")) == 1) == kitchen.plan.holes.has(square)
  }

  for piece in kitchen.plan.pieces {
    corner = piece.area.corner
    expect tab.attribute(css("[data-corner={corner.name()}]"), "transform")
      == "translate({corner.column * 100} {corner.row * 100})"
  }
}

test "the page fits a phone, both while drawing and in a long replay" {
  tab = open_tab("/")
  tab.resize(360, 740)
  for _ in 0..18 { tab.press("w") }
  tab.click("Second decoy")
  tab.press("w")
  expect not tab.overflows_horizontally(css("html"))
  tab.click("Release both decoys")
  wait(20s)
  expect tab.count(css(".timeline button")) == 22 and not tab.overflows_horizontally(css("html"))
}

test "no run of random clicks and keys breaks the page" {
  set_time_limit(180s)
  tab = open_tab("/")
  tab.run_random_steps(150)
}
