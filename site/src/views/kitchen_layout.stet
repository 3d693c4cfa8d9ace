// The parts of the kitchen that never move, seen from above.
import ../rules/grid { Square, all_squares }
import ../rules/kitchen { Area, Layout, Piece }
import ./geometry { floor_height, floor_width, placed, side, wall }

pub view KitchenLayout(layout: Layout) {
  <Room/>
  for i, rug in layout.rugs key i { <Rug area={rug}/> }
  for board in layout.creaky_boards key board.index() {
    <g data-creaky={board.name()} transform={placed(board)}><CreakyBoard/></g>
  }
  <g class="cushion" transform={placed(layout.cushion.at)}>
    <circle r="42"/>
    <circle class="seam" r="33"/>
  </g>
  for i, piece in layout.pieces key i { <Furniture piece={piece}/> }
  for hole in layout.holes key hole.index() {
    <g class="hole" data-hole={hole.name()} transform={placed(hole, hole.way_in())}>
      <path d="M -27 49 v 12 a 27 27 0 0 0 54 0 v -12 z"/>
      <path class="arrow" d="M -10 73 l 10 -11 l 10 11"/>
    </g>
  }
}

view Room() {
  <rect class="wall" x={-wall} y={-wall} width={geometry.width} height={geometry.height} rx="22"/>
  <rect class="skirting" x="-6" y="-6" width={floor_width + 12} height={floor_height + 12} rx="6"/>
  for square in all_squares key square.index() {
    <rect
      class="tile"
      class.shaded={(square.column + square.row) % 2 == 1}
      x={geometry.left(square)}
      y={geometry.top(square)}
      width={side}
      height={side}
    />
  }
  for column in 0..grid.columns {
    <text class="coordinate" x={column * side + side / 2} y="-18">
      "{grid.column_letter(column)}"
    </text>
  }
  for row in 0..grid.rows {
    <text class="coordinate" x="-26" y={row * side + side / 2 + 8}>"{row + 1}"</text>
  }
}

fn moved_to(corner: Square) -> Text { "translate({geometry.left(corner)} {geometry.top(corner)})" }

pub view Rug(area: Area) {
  live width = area.width * side
  live height = area.height * side

  <g class="rug" transform={moved_to(area.corner)}>
    <rect x="4" y="4" width={@width - 8} height={@height - 8} rx="8"/>
    <rect class="stitching" x="13" y="13" width={@width - 26} height={@height - 26} rx="4"/>
    for square in all_squares if area.has(square) key square.index() {
      x = geometry.center_x(square) - geometry.left(area.corner)
      y = geometry.center_y(square) - geometry.top(area.corner)
      <path
        class="motif"
        data-rug={square.name()}
        d="M {x} {y - 20} l 20 20 l -20 20 l -20 -20 z m 0 13 l 7 7 l -7 7 l -7 -7 z"
      />
    }
  </g>
}

pub view CreakyBoard() {
  <g class="creaky">
    for y in [-45, -14, 17] { <rect x="-45" y={y} width="90" height="28" rx="3"/> }
    <path class="crack" d="M -30 -2 l 14 6 l 10 -9 l 12 10 l 10 -8 l 16 4"/>
    <path class="nails" d="M -37 -31 h 0 M 37 -31 h 0 M -37 31 h 0 M 37 31 h 0"/>
  </g>
}

view Furniture(piece: Piece) {
  live width = piece.area.width * side
  live height = piece.area.height * side

  <g
    class="furniture"
    data-corner={piece.area.corner.name()}
    transform={moved_to(piece.area.corner)}
  >
    match piece.kind {
      :worktable => <Worktable width={@width} height={@height}/>
      :stove => <Stove/>
      :sink => <Sink/>
      :barrel => <Barrel/>
      :sack => <Sack/>
    }
  </g>
}

view Worktable(width: Int, height: Int) {
  <rect class="wood" x="3" y="3" width={width - 6} height={height - 6} rx="10"/>
  for y in 33..height - 10 by 33 { <path class="grain" d="M 5 {y} H {width - 5}"/> }
  <g transform="translate({width / 2} {height / 2})">
    <circle class="china" cx="-40" r="34"/>
    <path class="cheese" d="M -62 10 l 40 -28 q 10 16 3 32 z"/>
    <path class="cheese-holes" d="M -40 5 h 0 M -28 -3 h 0 M -27 8 h 0"/>
    <g transform="translate(44 0) rotate(-24)">
      <ellipse class="loaf" rx="38" ry="20"/>
      <path class="slashes" d="M -20 -10 l 6 20 M -3 -12 l 6 24 M 14 -10 l 6 20"/>
    </g>
  </g>
}

view Stove() {
  <rect class="iron" x="3" y="3" width="194" height="94" rx="8"/>
  <circle class="burner" cx="52" cy="48" r="30"/>
  <circle class="ember" cx="52" cy="48" r="15"/>
  <path class="handle" d="M 140 48 l 42 32"/>
  <circle class="copper" cx="136" cy="45" r="31"/>
  <circle class="soup" cx="136" cy="45" r="23"/>
}

view Sink() {
  <rect class="counter" x="3" y="3" width="294" height="94" rx="8"/>
  <rect class="basin" x="92" y="20" width="116" height="64" rx="16"/>
  <path class="tap" d="M 150 12 v 28 M 132 12 h 36"/>
  <path class="draining" d="M 226 26 h 54 m -54 16 h 54 m -54 16 h 54 m -54 16 h 54"/>
  <circle class="china" cx="46" cy="50" r="30"/>
  <circle class="china" cx="46" cy="50" r="18"/>
}

view Barrel() {
  <circle class="wood" cx="50" cy="50" r="47"/>
  <path class="grain" d="M 32 16 v 68 M 50 12 v 76 M 68 16 v 68"/>
  <circle class="hoop" cx="50" cy="50" r="39"/>
}

view Sack() {
  <path class="burlap" d="M 5 5 q 45 10 90 0 q -6 45 0 90 q -45 -10 -90 0 q 6 -45 0 -90 z"/>
  <circle class="burlap" cx="50" cy="50" r="31"/>
  <circle class="flour" cx="50" cy="50" r="23"/>
  <path class="scoop" d="M 48 52 l 22 -22"/>
}
