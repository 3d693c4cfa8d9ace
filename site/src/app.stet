import ./rules/deal
import ./views/board { Board }
import ./views/figures { Cat }
import ./views/geometry

view Page() {
  live kitchen = deal.deal(1).kitchen
  live cushion = @kitchen.plan.cushion

  <main>
    <h1>"Rehearsals for Belling the Cat"</h1>
    <Board kitchen={@kitchen} role="img" aria-label="The kitchen">
      <g transform={geometry.placed(@cushion.at, @cushion.facing)}><Cat coat={:fur}/></g>
    </Board>
  </main>
}
