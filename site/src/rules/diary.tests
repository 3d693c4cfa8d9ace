import ./helpers { draw_kitchen, plain_cat, route_from }
import ./playing { Step, take_step }

fn small_deal() -> Deal {
  Deal.rigged(draw_kitchen("o.>...o"), plain_cat) else panic("her back is to a hole")
}

test "a finished game comes back from its JSON just as it was" {
  entry = Entry {
    rehearsals: [[route_from("g1", "<.")], [route_from("a1", "v>"), route_from("g1", "v")]],
    sketch: Sketch.of(plain_cat),
    performance: [route_from("a1", ">>")],
    is_belled: true,
  }

  var diary = Diary { last_kitchen: 7 }
  diary.entries[7] = Entry.of(entry.resume(small_deal()))
  expect json.decode<Diary>(json.encode(diary)).entry(7) == entry
  expect diary.entry(8) == Entry {}
}

test "an entry that breaks the rules gives a game that keeps them" {
  stroll = route_from("a1", "v")
  entry = Entry {
    rehearsals: [[], [route_from("c5", "v")], [stroll, stroll], [stroll, stroll], [stroll, stroll]],
    performance: [route_from("a1", ">>")],
  }

  game = entry.resume(small_deal())
  expect game.rehearsals.size == 2 and game.decoys_left() == 1 and not game.is_over()
}

test "no entry makes resuming panic" (entry: Entry) {
  expect entry.resume(small_deal()).decoys_left() >= 0
}

test "whatever is played, a reload gives back the same game" (steps: List<Step>) {
  dealt = small_deal()
  var game = Game(copy dealt)
  for step in steps {
    take_step(edit game, dealt, step) catch _ { continue }
    saved =
      json.decode<Diary>(json.encode(Diary { entries: Map.of([game], it => (1, Entry.of(it))) }))
    expect saved.entry(1).resume(copy dealt) == game
    if game.is_over() {
      expect saved.entry(1).is_belled == (game.outcome() == :at_collar)
    }
  }
}

// The diary as it was declared when there were only 999 kitchens.
type OldNumber = Int where 1 <= it <= 999
data OldDiary { last_kitchen: OldNumber = 1, entries: Map<Int, Entry> = Map() }
OldDiary is Json

test "a save from before the cook opens, and a tab from then can read one made in her kitchen" {
  var before = OldDiary { last_kitchen: 7 }
  before.entries[7] = Entry { rehearsals: [[route_from("g1", "<.")]] }
  var diary = json.decode<Diary>(json.encode(before))
  expect diary.last_visited() == 7 and diary.entries == before.entries

  diary.visit(1029)
  expect json.decode<Diary>(json.encode(diary)).last_visited() == 1029
  expect json.decode<OldDiary>(json.encode(diary)) == before
}

test "when all of a set is finished, its first kitchen is offered again" {
  var diary = Diary {}
  for number in 1..=1029 { diary.entries[number] = Entry { performance: List<Route>() } }
  expect diary.first_unfinished(:ordinary) == 1 and diary.first_unfinished(:cooks) == 1000
  for number in [999, 1029] { diary.entries[number] = Entry {} }
  expect diary.first_unfinished(:ordinary) == 999 and diary.first_unfinished(:cooks) == 1029
}
