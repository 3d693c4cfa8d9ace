import ./deal
import ./helpers { at, draw_kitchen, plain_cat, route_from }
import ./route { Route }
import ./terms { Terms }

test "the habit to rethink leads to the closest cat that fits" {
  far = Habits { ..plain_cat, sight: :wide, hearing: :keen }
  near = Habits { ..plain_cat, turning: :left }
  expect habit_to_rethink(Sketch.of(plain_cat), [far, near]) == :turning
  expect habit_to_rethink(Sketch.of(near), [far, near]) is none
  expect open_habits([far, near]) == [:sight, :hearing, :turning] and open_habits([far]) == []
}

test "a tip gives the next move, or says that there's none" {
  kitchen = draw_kitchen("o.>#o\n#####")
  var draft = Draft(kitchen)
  expect route_tip(kitchen, plain_cat, draft) == :next(0, :step(:east))
  draft.walk_to(kitchen, at("c1"))
  expect route_tip(kitchen, plain_cat, draft) == :arrived
  draft.start_at(at("e1"))
  expect route_tip(kitchen, plain_cat, draft) == :start_again([at("a1")])
  expect route_tip(kitchen, Habits { ..plain_cat, hearing: :keen }, draft) == :unbellable
}

fn cooks_draft(kitchen: Kitchen, routes: [Route]) -> Draft {
  Draft.of(kitchen, routes, terms: :cooks) else panic("it can be drawn")
}

test "a plan hasn't arrived while the decoy has no steps, though the mouse would bell her alone" {
  kitchen = draw_kitchen("o.>#o\n#####")
  (mouse, idle) = (route_from("a1", ">>"), route_from("e1", ""))
  expect route_tip(kitchen, plain_cat, cooks_draft(kitchen, [mouse, idle])) is :next(1, _)
  expect route_tip(kitchen, plain_cat, cooks_draft(kitchen, [mouse, route_from("e1", ".")]))
    == :arrived
}

// A decoy may be caught partway along what's drawn, or be drawn further than the mouse needs.
test "from any drawing, the tips add to the shorter route until the plan bells the model" (
  model: Habits,
  number: u8,
  clicks: List<(Bool, Move)>,
) {
  set_time_limit(120s)
  kitchen = deal.deal(1000 + Int(number) % 30).kitchen
  var draft = Draft(kitchen, terms: :cooks)
  for (is_decoy, move) in clicks {
    draft.select(if is_decoy { 1 } else { 0 })
    draft.add_move(kitchen, move) catch _ { continue }
  }

  match route_tip(kitchen, model, draft) {
    :unbellable => return
    :start_again(holes) => {
      draft = cooks_draft(kitchen, holes.map(hole => Route { hole }))
    }
    else => {}
  }

  while route_tip(kitchen, model, draft) is :next(index, move) {
    sizes = draft.routes.map(route => route.moves.size)
    expect sizes.find(min(sizes[0], sizes[1])) == index
    draft.select(index)
    draft.add_move(kitchen, move)
  }

  expect route_tip(kitchen, model, draft) == :arrived and Terms.cooks.allow(kitchen, draft.routes)
  expect solver.fate_of_first(kitchen, model, draft.routes, :cooks) == :at_collar
}
