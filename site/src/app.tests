import test_tabs { BoundingBox, css, open_tab, wait }
import ./rules/deal
import ./rules/grid

with test_tabs

test "the board shows every rug, creaky board, hole and piece of furniture where the rules have it" {
  tab = open_tab("/")
  kitchen = deal.deal(1).kitchen
  for square in grid.all_squares {
    tile = kitchen.tile(square)
    expect (tab.count(css("#board [data-rug={square.name()}]")) == 1) == (tile == :rug)
    expect (tab.count(css("[data-creaky={square.name()}]")) == 1) == (tile == :creaky)
    expect (tab.count(css("[data-hole={square.name()}]")) == 1) == kitchen.layout.holes.has(square)
  }

  for piece in kitchen.layout.pieces {
    corner = piece.area.corner
    expect tab.attribute(css("[data-corner={corner.name()}]"), "transform")
      == "translate({corner.column * 100} {corner.row * 100})"
  }
}

fn is_under(tile: BoundingBox, things: [BoundingBox]) -> Bool {
  middle = BoundingBox {
    x: tile.x + tile.width / 4.0,
    y: tile.y + tile.height / 4.0,
    width: tile.width / 2.0,
    height: tile.height / 2.0,
  }

  things.any(thing => thing.overlaps(middle))
}

// Between them, these kitchens have both sizes of worktable.
test "as the browser lays it out, furniture covers just the squares that are closed" {
  set_time_limit(120s)
  var table_depths = Set<Int>()
  for number in [1, 5] {
    tab = open_tab("/?kitchen={number}")
    kitchen = deal.deal(number).kitchen
    tiles = tab.bounding_boxes(css("#board .tile"))
    furniture = tab.bounding_boxes(css("#board .furniture"))
    rugs = tab.bounding_boxes(css("#board .rug"))
    cushions = tab.bounding_boxes(css("#board .cushion"))
    for index, square in grid.all_squares {
      expect is_under(tiles[index], furniture) == not kitchen.is_open(square)
      expect is_under(tiles[index], rugs) == (kitchen.tile(square) == :rug)
      expect is_under(tiles[index], cushions) == (square == kitchen.layout.cushion.at)
    }

    for piece in kitchen.layout.pieces {
      if piece.kind == :worktable { _ = table_depths.add(piece.area.height) }
    }
  }

  expect table_depths.size == 2
}

test "the page fits a phone, both while drawing and in a long replay" {
  tab = open_tab("/")
  tab.resize(360, 740)
  for _ in 0..18 { tab.press("w") }
  tab.click("Second decoy")
  tab.press("w")
  expect not tab.overflows_horizontally(css("html"))
  tab.click("Release both decoys")
  wait(20s)
  expect tab.count(css(".timeline button")) == 22 and not tab.overflows_horizontally(css("html"))
}

test "no run of random clicks and keys breaks the page" {
  set_time_limit(180s)
  tab = open_tab(each("/", "/?kitchen=1000"))
  tab.run_random_steps(150)
}
