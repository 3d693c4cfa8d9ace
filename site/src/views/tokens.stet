// Figures in their places on the board. They glide when they're given a new place.
import ../rules/cast { Role }
import ../rules/grid { Direction, Pose, Square }
import ../rules/mouse { Fate }
import ../rules/route { Route }
import ./figures { Cat, Coat, Runner }
import ./geometry { center_x, center_y, total_degrees }

view Token(at: Square, facings: [Direction], children: view(), ...g) {
  <g class="token" data-square={at.name()} style.translate="{center_x(at)}px {center_y(at)}px" ...>
    <g class="turntable" style.rotate="{total_degrees(facings)}deg">children()</g>
  </g>
}

// `poses` are all that she has held so far, and the last is the one that's shown.
pub view CatToken(poses: [Pose], coat: Coat, is_alert: Bool = false, is_wrong: Bool = false) {
  live pose = poses[poses.size - 1]

  <Token
    at={@pose.at}
    facings={poses.map(it => it.facing)}
    class="cat-token"
    data-coat={coat.name}
    data-facing={@pose.facing.name}
  >
    // The halo shows which way the model faces, even when the real cat is on top of it.
    if coat == :blueprint {
      <path class="halo" class.wrong={is_wrong} d="M 0 -72 l 17 23 a 52 52 0 1 1 -34 0 z"/>
    }
    <Cat coat={coat} is_alert={is_alert}/>
  </Token>
  if is_alert and coat == :fur {
    <Token at={@pose.at} facings={[:north]} class="cat-token alarm">
      <circle cx="34" cy="-38" r="17"/>
      <text x="34" y="-28">"!"</text>
    </Token>
  }
}

// A mouse that has made this many of its route's moves.
pub view MouseToken(route: Route, steps: Int, role: Role, fate: Fate = :loose) {
  live walked = route.up_to(steps)

  <Token
    at={@walked.end()}
    facings={facings(@walked)}
    class="mouse-token"
    data-role={role.name}
    data-fate={fate.name}
  >
    if fate == :caught {
      <path
        class="burst"
        d="M 0 -56 l 11 26 l 28 -12 l -9 28 l 27 12 l -27 12 l 10 29 l -28 -11 l -12 28 l -12 -28 l -28 11 l 10 -29 l -27 -12 l 27 -12 l -9 -28 l 28 12 z"
      />
    }
    <Runner role={role}/>
  </Token>
}

fn facings(route: Route) -> List<Direction> {
  var facings: List<Direction> = [route.hole.way_in()]
  for move in route.moves {
    if move is :step(direction) { facings.push(direction) }
  }

  facings
}
