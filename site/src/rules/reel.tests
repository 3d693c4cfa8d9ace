import ./grid { Direction }
import ./forecast { Forecast }
import ./helpers { at, draw_kitchen, legal_route, plain_cat, route_from }
import ./route { Move }

fn deed_from_e4(square: Str, facing: Direction) -> Deed {
  deed(Pose { at: at("e4"), facing: :south }, Pose { at: at(square), facing })
}

test "left and right are the cat's own" {
  expect Direction.all.map(facing => deed_from_e4("e4", facing))
    == [:turn_about, :turn_left, :keep_still, :turn_right]
  expect deed_from_e4("e5", :south) == :step
  expect deed_from_e4("f4", :east) == :swerve_left and deed_from_e4("d4", :west) == :swerve_right
}

fn room() -> Kitchen { draw_kitchen("\n\n\n....^\n..#!") }

// A mouse reaches her collar at step 2, and a decoy steps into her sight at step 3.
fn belling() -> Rehearsal {
  Rehearsal(room(), plain_cat, [route_from("e6", "^^"), route_from("b2", ">>>")])
}

test "the real thing stops at the collar, and a mark that comes later goes with the rest" {
  whole = Reel.of(belling(), room(), Habits { ..plain_cat, sight: :motion })
  expect whole.last_step() == 4 and whole.wrong_step == 4 and whole.predicted.size == 5

  real = whole.for_real(:ordinary)
  expect real.last_step() == 2 and real.wrong_step is none and real.predicted.size == 3
}

test "the real thing keeps a mark that comes in time" {
  real = Reel.of(belling(), room(), Habits { ..plain_cat, hearing: :close }).for_real(:ordinary)
  expect real.last_step() == 2 and real.wrong_step == 1 and real.predicted.size == 2
}

// The board places a mouse by counting steps along its route, and not from the frame.
test "a mouse is drawn where the run has it, in a replay and in a forecast" (
  cat: Habits,
  first: List<Move>,
  second: List<Move>,
) {
  kitchen = room()
  routes = [legal_route(kitchen, at("e6"), first), legal_route(kitchen, at("d3"), second)]
  reel = Reel.of(Rehearsal(kitchen, cat, routes), kitchen, none)
  for step, frame in reel.frames {
    forecast = Forecast(kitchen, cat, routes, step)
    expect forecast.latest().frame == frame
    for index, route in routes {
      expect route.up_to(reel.steps_lasted(index, step)).end() == frame.mice[index].at
      expect route.up_to(forecast.last_step_of(index)).end() == frame.mice[index].at
    }
  }
}

test "the real thing stops when the cook comes in, and a later mark goes with the rest" {
  // The mouse steps into her sight and stops, so a model who sees only motion is wrong a step
  // later.
  model = Habits { ..plain_cat, sight: :motion }
  for (marks, mark) in [("....>.", some(6)), (".....>", none)] {
    run = Rehearsal(room(), plain_cat, [route_from("d1", marks), route_from("a7", ".")])
    real = Reel.of(run, room(), model).for_real(:cooks)
    expect run.frames.size > 7 and real.last_step() == 6 and real.wrong_step == mark
  }
}
