import ./views/plan_board { PlanBoard }
import ./views/plan_controls { PlanControls }

view Page() {
  <div class="page">
    <header><h1>"Rehearsals for Belling the Cat"</h1></header>
    <main>
      <section class="stage" aria-label="The kitchen">
        <PlanBoard/>
        <PlanControls/>
      </section>
    </main>
  </div>
}
