// The row of tabs above the board: each rehearsal so far, and what can be done next.
import widgets/tabs
import ../state/session
import ../state/stage { Act }

pub view ActTabs() {
  <tabs.Tabs
    id="acts"
    class="acts"
    aria-label="Runs"
    items={stage.acts}
    selected={stage.act}
    on.select={stage.open(value)}
  >
    view label(act) { <ActLabel act={act}/> }
  </tabs.Tabs>
}

view ActLabel(act: Act) {
  match act {
    :rehearsal(index) => {
      <b>"Rehearsal {index + 1}"</b>
    }
    :next_rehearsal => {
      <b>"New rehearsal"</b>
      <small>"{session.game.decoys_left().with_noun("decoy", "decoys")} left"</small>
    }
  }
}
