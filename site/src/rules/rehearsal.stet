// What a rehearsal showed, and whether a model cat would have done the same.
import ./habits { Habits }
import ./kitchen { Kitchen }
import ./route { Route }
import ./scene { Frame }
import ./laws

// The frames start with the opening, so frame 3 is the kitchen after step 3.
pub type Rehearsal { pub readonly routes: List<Route>, pub readonly frames: List<Frame> }
  claim laws.is_whole_film(@routes, @frames)

pub fn Rehearsal.new(kitchen: Kitchen, cat: Habits, routes: [Route]) -> Rehearsal {
  claim result.routes == routes and result.is_explained_by(kitchen, cat)

  Rehearsal { routes, frames: scene.film(kitchen, cat, routes) }
}

// Whether a cat with these habits would have done just what the real one did.
pub spec fn Rehearsal.is_explained_by(self, kitchen: Kitchen, habits: Habits) -> Bool {
  scene.film(kitchen, habits, @routes) == @frames
}

// The first step at which the model parts from the real cat, or none if it never does.
pub fn Rehearsal.first_wrong_step(self, kitchen: Kitchen, model: Habits) -> Int? {
  spec predicted = scene.film(kitchen, model, @routes)
  claim (result is none) == @is_explained_by(kitchen, model)
  claim if result is some(step) {
    predicted.get(step) != @frames.get(step)
      and every earlier in 0..step { predicted.get(earlier) == @frames.get(earlier) }
  }

  // Both replays have that step, so there's something to mark. It's never the opening.
  claim if result is some(step) { 0 <= step < @frames.size and step < predicted.size }
  claim if @frames[0] == scene.opening(kitchen, @routes).frame { result != 0 }

  first_difference(scene.film(kitchen, model, @routes), @frames)
}

// If one film just stops before the other, they differ where it stops.
fn first_difference(predicted: [Frame], recorded: [Frame]) -> Int? {
  shared = min(predicted.size, recorded.size)
  for step in 0..shared {
    if predicted[step] != recorded[step] { return step }
  }

  if predicted.size == recorded.size { none } else { shared }
}

pub fn fits(kitchen: Kitchen, rehearsals: [Rehearsal], model: Habits) -> Bool {
  claim result == every rehearsal in rehearsals { rehearsal.is_explained_by(kitchen, model) }

  rehearsals.all(rehearsal => rehearsal.first_wrong_step(kitchen, model) is none)
}

// The cats that the rehearsals haven't ruled out.
pub fn suspects(kitchen: Kitchen, rehearsals: [Rehearsal]) -> List<Habits> {
  claim every cat in habits.all_cats { result.has(cat) == fits(kitchen, rehearsals, cat) }

  habits.all_cats.filter(cat => fits(kitchen, rehearsals, cat))
}
