// The board while routes are drawn on it, by clicking or dragging.
import ../rules/draft
import ../rules/grid { Square }
import ../rules/route { Route }
import ../state/drafting
import ../state/session
import ./board { Board }
import ./figures { Bell }
import ./geometry
import ./senses_overlay { Senses }
import ./tokens { CatToken, MouseToken }
import ./trail { StepNumbers, Trail }

// The pointer that's held down. A click on the route's end is a wait, but a drag from there isn't,
// so that isn't known until it's let go.
data Grip { pointer: Int, may_be_wait: Bool }

pub view DraftBoard() {
  var hovered: Square? = none
  var grip: Grip? = none

  live cat = drafting.forecast?.latest().frame.cat else session.kitchen.layout.cushion

  fn press(event: PointerEvent) {
    if event.button != 0 or @grip is not none { return }
    square = geometry.square_under(event)
    is_on_end = square == drafting.draft.route().end()
    @hovered = square
    @grip = Grip { pointer: event.id, may_be_wait: is_on_end }
    if hole_picked_by(square) is some(hole) {
      drafting.start_at(hole)
    } else if not is_on_end {
      drafting.walk_to(square)
    }
  }

  fn glide(event: PointerEvent) {
    square = geometry.square_under(event)
    if square == @hovered or (@grip is not none and @grip?.pointer != event.id) { return }
    @hovered = square
    if @grip is none { return }
    @grip = Grip { pointer: event.id, may_be_wait: false }
    if session.kitchen.is_open(square) and square != drafting.draft.route().end() {
      drafting.walk_to(square)
    }
  }

  fn lift(event: PointerEvent) {
    if @grip == Grip { pointer: event.id, may_be_wait: true } { drafting.add_move(:wait) }
    let_go(event)
  }

  fn let_go(event: PointerEvent) {
    if @grip is some(grip) and grip.pointer != event.id { return }
    @grip = none
    @hovered = none
  }

  <Board
    kitchen={session.kitchen}
    class="drawable"
    role="application"
    aria-label="The plan of the kitchen"
    on.pointerdown={press(event)}
    on.pointermove={glide(event)}
    on.pointerup={lift(event)}
    on.pointercancel={let_go(event)}
    on.pointerleave={let_go(event)}
  >
    <Senses cat={@cat}/>
    if drafting.is_real and session.kitchen.is_open(@cat.behind()) {
      <g
        class="way-in"
        data-square={@cat.behind().name()}
        transform={geometry.placed(@cat.behind())}
      >
        <circle r="36"/>
        <g transform="scale(1.9)"><Bell/></g>
      </g>
    }
    if @grip is none and @hovered is some(square) { <Preview goal={square}/> }
    for index, route in drafting.draft.routes key index {
      <Trail route={route} role={drafting.role(index)}/>
    }
    <Figures/>
    for index, route in drafting.draft.routes key index {
      <StepNumbers route={route} role={drafting.role(index)}/>
    }
  </Board>
}

// Everyone is shown at the same moment, to help with timing. Once the model has anything to react
// to, it stands in for the real cat.
view Figures() {
  for index, route in drafting.draft.routes key index {
    <MouseToken
      route={route}
      steps={drafting.forecast?.last_step_of(index) else drafting.steps}
      role={drafting.role(index)}
      fate={drafting.forecast?.fate(index) else :loose}
    />
  }
  if drafting.forecast is some(forecast) and drafting.steps > 0 {
    <CatToken
      poses={forecast.scenes.map(scene => scene.frame.cat)}
      coat={:blueprint}
      is_alert={forecast.latest().frame.is_alert}
    />
  } else {
    <CatToken poses={[session.kitchen.layout.cushion]} coat={:fur}/>
  }
}

// A press on a hole starts from it. So does one on the square in front of another hole, if nothing
// is drawn yet.
fn hole_picked_by(square: Square) -> Square? {
  route = drafting.draft.route()
  session.kitchen.layout.holes.first_where(
    hole => square == hole.next(hole.way_in().opposite())
      or (square == hole and hole != route.hole and route.moves.is_empty())
  )
}

// What a click would add to the route.
view Preview(goal: Square) {
  live from = drafting.draft.route().end()

  <g class="preview" style.color={drafting.role(drafting.draft.active).color}>
    if hole_picked_by(goal) is some(hole) {
      <circle r="36" transform={geometry.placed(hole)}/>
    } else if draft.moves_between(session.kitchen, @from, goal) is some(moves) {
      <polyline points={trail.points(Route { hole: @from, moves }.squares())}/>
      <circle r="14" transform={geometry.placed(goal)}/>
    }
  </g>
}
