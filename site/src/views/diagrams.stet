// A small diagram for each choice of habit. In all of them the cat is an arrowhead.
import ../rules/grid { Bearing }
import ../rules/habits { Memory, Preference, Turning }
import ../rules/senses
import ../rules/sketch { Choice }

const cell = 6

pub view Diagram(choice: Choice) {
  <svg viewBox="-40 -28 80 56" aria-hidden="true">
    match choice {
      :sight(sight) => <g transform="translate(0 18)">
        <Field choice={choice} behind={1} is_hollow={sight == :motion}/>
      </g>
      :hearing(_) => <Field choice={choice} behind={4}/>
      :memory(memory) => <Chase memory={memory}/>
      :turning(turning) => <Turn turning={turning}/>
      :preference(preference) => <Pair preference={preference}/>
    }
  </svg>
}

view Arrowhead(...path) {<path class="cat" d="M 0 -7 l 6 13 l -6 -3 l -6 3 z" .../>}

// Nine squares by nine, shaded by the same rules that the cat uses.
view Field(choice: Choice, behind: Int, is_hollow: Bool = false) {
  for forward in -behind..9 - behind {
    for rightward in -4..=4 {
      <rect
        class.covered={covers(choice, Bearing { forward, rightward })}
        class.hollow={is_hollow}
        x={rightward * cell - 2}
        y={-forward * cell - 2}
        width="4"
        height="4"
      />
    }
  }
  <Arrowhead transform="scale(0.8)"/>
}

fn covers(choice: Choice, bearing: Bearing) -> Bool {
  if bearing.forward == 0 and bearing.rightward == 0 { return false }
  match choice {
    :sight(sight) => senses.is_in_view(sight, bearing)
    :hearing(hearing) => senses.is_in_earshot(hearing, bearing)
    else => false
  }
}

// The dashed ring is where the mouse was.
view Chase(memory: Memory) {
  <circle class="lost" cx="29" r="7"/>
  <Arrowhead transform="translate(-28 0) rotate(90)"/>
  match memory {
    :blank => <path class="line" d="M -15 -9 v 18"/>
    :brief => <path class="line" d="M -17 0 h 6 m 6 0 h 6 m 7 -9 v 18"/>
    :dogged => <path class="line" d="M -17 0 h 45 m -6 -5 l 6 5 l -6 5"/>
    :homebody => {
      <path class="line" d="M -17 0 h 8 a 9 9 0 0 1 0 18 h -9 m 5 -5 l -5 5 l 5 5"/>
      <circle class="mark" cx="-28" cy="18" r="5"/>
    }
  }
}

view Turn(turning: Turning) {
  <Arrowhead transform={if turning == :swerve { "translate(0 16)" } else { "translate(0 2)" }}/>
  match turning {
    :left => <path class="line" d="M 0 -17 a 19 19 0 0 0 -19 19 m -5 -6 l 5 6 l 6 -5"/>
    :right => <path class="line" d="M 0 -17 a 19 19 0 0 1 19 19 m 5 -6 l -5 6 l -6 -5"/>
    :spin => <path
      class="line"
      d="M -11 17 l 1 -7 m -1 7 l -7 1 m 7 -1 A 19 19 0 1 1 11 17 l -1 -7 m 1 7 l 7 1"
    />
    :swerve => <path
      class="line"
      d="M 0 4 q 0 -14 -14 -14 h -11 m 5 -5 l -5 5 l 5 5 M 0 4 q 0 -14 14 -14 h 11 m -5 -5 l 5 5 l -5 5"
    />
  }
}

// The filled mouse is the one that she chases.
view Pair(preference: Preference) {
  live is_by_distance = preference is :nearest | :farthest
  live takes_left = preference is :nearest | :loyal
  live left = if @is_by_distance { (-19, 6) } else { (-22, -13) }

  <Arrowhead transform="translate(0 18)"/>
  <Quarry at={@left} is_chased={@takes_left} label={if @is_by_distance { "" } else { "1" }}/>
  <Quarry
    at={(22, -13)}
    is_chased={not @takes_left}
    label={if @is_by_distance { "" } else { "2" }}
  />
}

view Quarry(at: (Int, Int), is_chased: Bool, label: Str) {
  if is_chased { <path class="line" d="M 0 18 L {at.0} {at.1}"/> }
  <circle
    class="mark"
    class.passed-over={not is_chased}
    cx={at.0}
    cy={at.1}
    r={if label.is_empty() { 5 } else { 8 }}
  />
  <text class.passed-over={not is_chased} x={at.0} y={at.1 + 4}>{label}</text>
}
