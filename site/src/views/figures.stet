// The cat and the mice. Each is drawn round the origin, facing up, to fit a square.
import ../rules/cast { Role }

pub type Coat = fur | blueprint

pub view Cat(coat: Coat, is_alert: Bool = false) {
  <g class="cat {coat.name}" class.alert={is_alert}>
    <path class="tail" d="M 0 36 q 4 14 22 10 q 16 -4 14 -22"/>
    <ellipse class="paw" cx="-21" cy="-6" rx="7" ry="10"/>
    <ellipse class="paw" cx="21" cy="-6" rx="7" ry="10"/>
    <ellipse class="body" cy="14" rx="25" ry="29"/>
    <path class="stripes" d="M -14 13 q 14 7 28 0 M -15 23 q 15 7 30 0 M -9 33 q 9 4 18 0"/>
    <path class="collar" d="M -17 -4 q 17 15 34 0"/>
    <path class="body" d="M -23 -25 l -9 29 l 24 -9 z M 23 -25 l 9 29 l -24 -9 z"/>
    <path class="body" d="M 0 -46 q 24 4 24 24 q 0 19 -24 19 q -24 0 -24 -19 q 0 -20 24 -24 z"/>
    <path class="stripes" d="M 0 -8 v -9 M -8 -9 l 1 -6 M 8 -9 l -1 -6"/>
    <path
      class="whiskers"
      d="M -10 -40 l -22 -7 M -12 -37 l -23 1 M 10 -40 l 22 -7 M 12 -37 l 23 1"
    />
    for x in [-10, 10] {
      <ellipse class="eye" cx={x} cy="-28" rx="6" ry={if is_alert { 7 } else { 5 }}/>
      <ellipse class="pupil" cx={x} cy="-29" rx={if is_alert { 4 } else { 2 }} ry="4"/>
    }
    <path class="nose" d="M -5 -42 l 5 -6 l 5 6 z"/>
  </g>
}

// It takes its color from the text color of what it's in.
view Decoy() {
  <g class="decoy">
    <path class="wheels" d="M -18 10 v 12 M 18 10 v 12"/>
    <path class="wire" d="M 0 26 q 9 5 0 9 q -9 4 1 9"/>
    <path class="tin" d="M 0 -31 q 17 18 17 38 q 0 20 -17 20 q -17 0 -17 -20 q 0 -20 17 -38 z"/>
    <circle class="tin-ear" cx="-14" cy="-9" r="8"/>
    <circle class="tin-ear" cx="14" cy="-9" r="8"/>
    <path class="dots" d="M -5 -18 h 0 M 5 -18 h 0 M 0 -31 h 0"/>
    <g transform="translate(0 11)">
      <path class="key" d="M 0 0 c -16 -14 -16 14 0 0 c 16 -14 16 14 0 0"/>
    </g>
  </g>
}

view RealMouse() {
  <g class="real-mouse">
    <path class="mouse-tail" d="M 0 24 q -14 8 -3 15 q 10 6 20 0"/>
    <path class="pelt" d="M 0 -33 q 17 18 17 39 q 0 21 -17 21 q -17 0 -17 -21 q 0 -21 17 -39 z"/>
    <circle class="ear" cx="-15" cy="-9" r="9"/>
    <circle class="ear" cx="15" cy="-9" r="9"/>
    <path class="dots" d="M -5 -19 h 0 M 5 -19 h 0"/>
    <circle class="snout" cy="-33" r="3.5"/>
    <g transform="translate(0 12)"><Bell/></g>
  </g>
}

pub view Bell() {
  <g class="bell">
    <circle cy="9" r="3.5"/>
    <path d="M -11 8 q 4 -4 4 -11 a 7 7 0 0 1 14 0 q 0 7 4 11 z"/>
  </g>
}

pub view Runner(role: Role) {
  <g style.color={role.color}>
    if role == :real_mouse { <RealMouse/> } else { <Decoy/> }
  </g>
}
