import ./helpers { draw_kitchen, plain_cat, route_from }

fn small_deal() -> Deal {
  Deal.of(draw_kitchen("o.>...o"), plain_cat) else panic("her back is to a hole")
}

test "a finished game comes back from its JSON just as it was" {
  entry = Entry {
    rehearsals: [[route_from("g1", "<.")], [route_from("a1", "v>"), route_from("g1", "v")]],
    sketch: Sketch.of(plain_cat),
    performance: [route_from("a1", ">>")],
    is_belled: true,
  }

  var diary = Diary { last_kitchen: 7 }
  diary.entries[7] = Entry.of(entry.resume(small_deal()))
  expect json.decode<Diary>(json.encode(diary)).entry(7) == entry
  expect diary.entry(8) == Entry {}
}

test "an entry that breaks the rules gives a game that keeps them" {
  stroll = route_from("a1", "v")
  entry = Entry {
    rehearsals: [[], [route_from("c5", "v")], [stroll, stroll], [stroll, stroll], [stroll, stroll]],
    performance: [route_from("a1", ">>")],
  }

  game = entry.resume(small_deal())
  expect game.rehearsals.size == 2 and game.decoys_left() == 1 and not game.is_over()
}

test "no entry makes resuming panic" (entry: Entry) {
  expect entry.resume(small_deal()).decoys_left() >= 0
}
