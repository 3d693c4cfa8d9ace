import widgets/tabs
import ./state/stage
import ./views/acts { ActTabs }
import ./views/plan_board { PlanBoard }
import ./views/plan_controls { PlanControls }
import ./views/replay_board { ReplayBoard }
import ./views/replay_controls { ReplayControls }

view Page() {
  <div class="page">
    <header><h1>"Rehearsals for Belling the Cat"</h1></header>
    <main>
      <section class="stage" aria-label="The kitchen">
        <ActTabs/>
        <tabs.Panel id="acts" class="stage"><Stage/></tabs.Panel>
      </section>
    </main>
  </div>
}

view Stage() {
  if stage.reel is some(reel) {
    <ReplayBoard key={stage.act} reel={reel} step={stage.step}/>
    <ReplayControls reel={reel} step={stage.step}/>
  } else {
    <PlanBoard/>
    <PlanControls/>
  }
}
