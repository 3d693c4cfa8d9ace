// What the model cat would do about routes that are still being drawn.
import ./habits { Habits }
import ./kitchen { Kitchen }
import ./mouse { Fate }
import ./route { Route }
import ./scene { Scene }

// The scenes run from the opening to the step that's being looked at, or to the end if that's
// sooner.
pub type Forecast { pub readonly scenes: List<Scene> }
  claim @scenes.size >= 1

pub fn Forecast.new(kitchen: Kitchen, model: Habits, routes: [Route], steps: Size) -> Forecast {
  var scenes = scene.play(kitchen, model, routes)
  scenes.truncate(steps + 1)
  Forecast { scenes }
}

pub fn Forecast.latest(self) -> read Scene { @scenes[@scenes.size - 1] }

pub fn Forecast.fate(self, mouse: Int) -> Fate { @latest().frame.mice[mouse].fate }

// The step on which the mouse meets its fate, or the latest if it's still loose.
pub fn Forecast.last_step_of(self, mouse: Int) -> Int {
  @scenes.find_where(scene => not scene.frame.mice[mouse].is_loose()) else @scenes.size - 1
}
