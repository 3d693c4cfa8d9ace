// A kitchen's layout: what is on each square, how far apart squares are, and what blocks a view.
import ./grid { Direction, Pose, Square, all_squares }

pub type Tile = bare | rug | creaky | furniture

pub data Area { corner: Square, width: Int, height: Int }

spec fn covers(area: Area, square: Square) -> Bool {
  area.corner.column <= square.column < area.corner.column + area.width
    and area.corner.row <= square.row < area.corner.row + area.height
}

pub fn Area.has(self, square: Square) -> Bool {
  claim result == covers(self, square)

  0 <= square.column - @corner.column < @width and 0 <= square.row - @corner.row < @height
}

pub type Furnishing = worktable | stove | sink | barrel | sack
pub data Piece { kind: Furnishing, area: Area }

// The page draws this.
pub data Layout {
  pieces: List<Piece>,
  rugs: List<Area>,
  creaky_boards: List<Square>,
  // Each is the square in front of a mouse hole, where a route starts.
  holes: List<Square>,
  // The cat starts every run here.
  cushion: Pose,
}

// Whether a square is inside the walls, with no piece of furniture on it.
pub spec fn Layout.is_floor(self, square: Square) -> Bool {
  0 <= square.column < 9
    and 0 <= square.row < 7
    and every piece in @pieces { not covers(piece.area, square) }
}

// What the player sees on a square. A rug would hide a creaky board.
spec fn Layout.drawn_tile(self, square: Square) -> Tile {
  if not @is_floor(square) { return :furniture }
  if any rug in @rugs { covers(rug, square) } { return :rug }
  if @creaky_boards.has(square) { :creaky } else { :bare }
}

fn Layout.tile(self, square: Square) -> Tile {
  claim if square.is_in_room() { result == @drawn_tile(square) }

  if @pieces.any(piece => piece.area.has(square)) { return :furniture }
  if @rugs.any(rug => rug.has(square)) { return :rug }
  if @creaky_boards.has(square) { :creaky } else { :bare }
}

// A layout, with the tables that make questions about it quick to answer.
pub type Kitchen { pub readonly layout: Layout, tiles: List<Tile>, walks: List<List<Int?>> }
  claim @tiles == all_squares.map(square => @layout.drawn_tile(square))

pub fn Kitchen.new(take layout: Layout) -> Kitchen {
  claim result.layout == old layout

  tiles = all_squares.map(square => layout.tile(square))
  walks = all_squares.map(square => walks_from(tiles, square))
  Kitchen { layout, tiles, walks }
}

// The walls count as furniture.
fn tile_at(tiles: [Tile], square: Square) -> Tile {
  if square.is_in_room() { tiles[square.index()] } else { :furniture }
}

// The length of the shortest walk from `start` to each square.
fn walks_from(tiles: [Tile], start: Square) -> List<Int?> {
  var lengths: List<Int?> = List.filled(tiles.size, none)
  var waiting = Deque<(Square, Int)>()
  lengths[start.index()] = 0
  waiting.push_back((start, 0))
  while waiting.pop_front() is some((square, length)) {
    for direction in Direction.all {
      next = square.next(direction)
      if tile_at(tiles, next) == :furniture or lengths[next.index()] is not none { continue }
      lengths[next.index()] = length + 1
      waiting.push_back((next, length + 1))
    }
  }

  lengths
}

pub fn Kitchen.tile(self, square: Square) -> Tile {
  claim result == @layout.drawn_tile(square)

  prove if square.is_in_room() { all_squares[square.index()] == square }
  tile_at(@tiles, square)
}

pub fn Kitchen.is_open(self, square: Square) -> Bool {
  claim if result { square.is_in_room() }
  claim result == @layout.is_floor(square)

  @tile(square) != :furniture
}

// The length of the shortest walk round the furniture, or none if there's no way.
pub fn Kitchen.walk(self, from: Square, to: Square) -> Int? {
  if not @is_open(from) or not @is_open(to) { return none }
  @walks[from.index()][to.index()]
}

// Whether a step in this direction begins a shortest walk to `goal`.
pub fn Kitchen.leads_toward(self, from: Square, direction: Direction, goal: Square) -> Bool {
  claim if result { @is_open(from.next(direction)) }

  before = @walk(from, goal) else return false
  after = @walk(from.next(direction), goal) else return false
  after < before
}

// Whether the line between two squares' centers misses all furniture. Touching a corner is a miss.
pub fn Kitchen.has_clear_view(self, from: Square, to: Square) -> Bool {
  (across, down) = (to.column - from.column, to.row - from.row)
  for column in min(from.column, to.column)..=max(from.column, to.column) {
    for row in min(from.row, to.row)..=max(from.row, to.row) {
      // The cross product measures how far this square's center is from the line.
      offset = (across * (row - from.row) - down * (column - from.column)).abs()
      if 2 * offset < from.distance(to) and not @is_open(Square { column, row }) { return false }
    }
  }

  true
}
