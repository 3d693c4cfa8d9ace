import test_tabs { css, open_tab }
import ./rules/deal
import ./rules/grid

with test_tabs

test "the plan shows every rug, creaky board, hole and piece of furniture where the rules have it" {
  tab = open_tab("/")
  kitchen = deal.deal(1).kitchen
  for square in grid.all_squares {
    tile = kitchen.tile(square)
    expect (tab.count(css("#board [data-rug={square.name()}]")) == 1) == (tile == :rug)
    expect (tab.count(css("[data-creaky={square.name()}]")) == 1) == (tile == :creaky)
    expect (tab.count(css("[data-hole={square.name()}]")) == 1) == kitchen.plan.holes.has(square)
  }

  for piece in kitchen.plan.pieces {
    corner = piece.area.corner
    expect tab.attribute(css("[data-corner={corner.name()}]"), "transform")
      == "translate({corner.column * 100} {corner.row * 100})"
  }
}
