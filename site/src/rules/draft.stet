// The routes that the player is drawing, before any mouse is let go.
import ./grid { Direction, Square }
import ./kitchen { Kitchen }
import ./route { Move, Route }
import ./terms { Terms }

pub type Snag = blocked | too_long

// New steps go on the route whose index is `active`.
pub type Draft {
  pub readonly terms: Terms,
  pub readonly routes: List<Route>,
  pub readonly active: Int = 0,
}
  claim 1 <= @routes.size <= 2 and 0 <= @active < @routes.size
  claim every route in @routes { route.moves.size <= 18 }
  // A plan for the cook always has both mice, and neither route runs on after she comes.
  claim if @terms == :cooks {
    @routes.size == 2 and every route in @routes { route.moves.size <= 6 }
  }

pub fn Draft.new(kitchen: Kitchen, terms: Terms = :ordinary) -> Draft {
  hole = kitchen.layout.holes[0]
  var routes: List<Route> = [Route { hole }]
  if terms == :cooks { routes.push(Route { hole: hole_after(kitchen, hole) }) }
  Draft { terms, routes }
}

// The draft that has these routes, or none if they couldn't have been drawn in this kitchen.
pub fn Draft.of(kitchen: Kitchen, routes: [Route], terms: Terms = :ordinary) -> Draft? {
  claim if result is some(draft) { draft.routes == routes }

  can_be_drawn = routes.all(
    route => (route.is_legal(kitchen) and route.moves.size <= terms.max_steps)
      or (route.moves.is_empty() and kitchen.layout.holes.has(route.hole))
  )
  if can_be_drawn and terms.min_mice <= routes.size <= 2 { Draft { terms, routes } } else { none }
}

pub fn Draft.route(self) -> read Route { @routes[@active] }

pub fn Draft.select(edit self, index: Int) {
  if 0 <= index < @routes.size { @active = index }
}

// The second mouse starts from the next hole along, and its route becomes the active one.
pub fn Draft.add_second(edit self, kitchen: Kitchen) {
  if @routes.size == 1 {
    @routes.push(Route { hole: hole_after(kitchen, @routes[0].hole) })
  }

  @active = 1
}

pub fn Draft.remove_second(edit self) {
  @routes.truncate(@terms.min_mice)
  @active = 0
}

pub fn hole_after(kitchen: Kitchen, hole: Square) -> Square {
  holes = kitchen.layout.holes
  index = holes.find(hole) else panic("a route starts at a hole")
  holes[(index + 1) % holes.size]
}

// Starts the active route afresh.
pub fn Draft.start_at(edit self, hole: Square) { @routes[@active] = Route { hole } }

pub fn Draft.add_move(edit self, kitchen: Kitchen, move: Move) {
  claim if fails { identical(self, old self) }

  if not kitchen.is_open(move.from(@route().end())) { fail Snag.blocked }
  if @route().moves.size >= @terms.max_steps { fail Snag.too_long }
  @routes[@active].moves.push(move)
}

// Adds a shortest walk to the square, or a wait if the route already ends there.
pub fn Draft.walk_to(edit self, kitchen: Kitchen, goal: Square) {
  claim if fails { identical(self, old self) }

  moves = moves_between(kitchen, @route().end(), goal) else fail Snag.blocked
  if @route().moves.size + moves.size > @terms.max_steps { fail Snag.too_long }
  @routes[@active].moves.extend(moves)
}

// The walk keeps straight for as long as it can, so that it's the one a person would expect.
pub fn moves_between(kitchen: Kitchen, from: Square, goal: Square) -> List<Move>? {
  if from == goal { return [:wait] }
  var moves = List<Move>(), square = from, heading = Direction.east
  while square != goal {
    ways = [heading, heading.opposite(), heading.right(), heading.left()]
    heading = try ways.first_where(way => kitchen.leads_toward(square, way, goal))
    moves.push(:step(heading))
    square = square.next(heading)
  }

  moves
}
