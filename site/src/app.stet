import widgets/tabs
import widgets/tooltips
import ./state/stage
import ./views/acts { ActTabs }
import ./views/model_panel { ModelPanel }
import ./views/plan_board { PlanBoard }
import ./views/plan_controls { PlanControls }
import ./views/replay_board { ReplayBoard }
import ./views/replay_controls { ReplayControls }

view Page() {
  <div class="page">
    <header><h1>"Rehearsals for Belling the Cat"</h1></header>
    <main>
      <section class="stage" aria-label="The kitchen">
        <ActTabs/>
        <tabs.Panel id="acts" class="stage"><Stage/></tabs.Panel>
      </section>
      <ModelPanel/>
    </main>
    <tooltips.Tooltips/>
  </div>
}

view Stage() {
  if stage.reel is some(reel) {
    <ReplayBoard key={stage.act} reel={reel} step={stage.step}/>
    <ReplayControls reel={reel} step={stage.step}/>
  } else {
    <PlanBoard/>
    <PlanControls/>
  }
}
