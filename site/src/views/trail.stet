// A route as it's drawn on the board: a line, with the number of each step beside it.
import ../rules/cast { Role }
import ../rules/grid { Square }
import ../rules/route { Route }
import ./geometry { center_x, center_y }

// Two routes may cross the same squares, so each keeps to its own side.
fn side_of(role: Role) -> Int {
  if role == :violet_decoy { 1 } else { -1 }
}

pub view Trail(route: Route, role: Role) {
  live side = side_of(role)

  <g class="trail" data-role={role.name} style.color={role.color}>
    <polyline points={points(route.squares())} transform="translate({5 * @side} {5 * @side})"/>
  </g>
}

// A board draws these last, so that no figure hides them.
pub view StepNumbers(route: Route, role: Role) {
  live side = side_of(role)

  <g class="trail" data-role={role.name} style.color={role.color}>
    for square, steps in steps_by_square(route) key square.index() {
      label = step_label(steps)
      width = 16 + 12 * label.char_count()
      <g transform="translate({center_x(square) + (47 - width / 2) * @side} {center_y(square) + 33 * @side})">
        <rect x={-width / 2} y="-14" width={width} height="28" rx="14"/>
        <text y="7" data-square={square.name()}>{label}</text>
      </g>
    }
  </g>
}

pub fn points(squares: [Square]) -> Text {
  squares.map(square => "{center_x(square)},{center_y(square)}").join(" ")
}

fn steps_by_square(route: Route) -> Map<Square, List<Int>> {
  var steps = Map<Square, List<Int>>()
  for step, square in route.squares() {
    if step > 0 { steps.get_or_insert(square, []).push(step) }
  }

  steps
}

// A square has room for about six characters.
fn step_label(steps: [Int]) -> Text {
  (first, last) = (steps[0], steps[steps.size - 1])
  if steps.size <= 2 { return steps.map(step => "{step}").join(",") }
  if last - first + 1 == steps.size { "{first}–{last}" } else { "{first}…{last}" }
}

expect step_label([3]) == "3" and step_label([3, 9]) == "3,9"
expect step_label([3, 4, 5]) == "3–5" and step_label([3, 5, 9]) == "3…9"
