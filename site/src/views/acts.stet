// The row of tabs above the board: each rehearsal so far, and what can be done next.
import widgets/tabs
import ../state/session
import ../state/stage { Act }

pub view ActTabs() {
  // The tabs keep the arrow keys while they have the focus, so a click hands it on to the board.
  // That may scroll the page. A tap's mouseup comes together with its click, where a pointerup may
  // come early enough for the click to miss the tab.
  <div
    on.keydown={if event.key.starts_with("Arrow") { event.stop_propagation() }}
    on.mouseup={await focus_board()}
  >
    <tabs.Tabs
      id="acts"
      class="acts"
      aria-label="Runs"
      items={stage.acts}
      selected={stage.act}
      on.select={stage.open(value)}
    >
      view label(act) { <ActLabel act={act}/> }
    </tabs.Tabs>
  </div>
}

// The tab takes the focus with the click that follows, so this has to wait for that.
fn focus_board() {
  await sleep(0ms)
  Window.focus("board")
}

view ActLabel(act: Act) {
  match act {
    :rehearsal(index) => {
      <b>"Rehearsal {index + 1}"</b>
      <Mark index={index}/>
    }
    :next_rehearsal => {
      <b>"New rehearsal"</b>
      <small>"{session.game.decoys_left().with_noun("decoy", "decoys")} left"</small>
    }
    :real_mouse => {
      <b>"The real mouse"</b>
      <small>{mouse_status()}</small>
    }
    :safe_plan => {
      <b>"A safe {session.terms.noun}"</b>
      <small>"The answer"</small>
    }
  }
}

fn mouse_status() -> Str {
  if stage.is_premiere {
    return if session.game.is_over() { "Under way…" } else { "Watching" }
  }

  match session.game.outcome() {
    some(:at_collar) => "Belled her"
    some(:caught) => "Caught"
    some(:loose) => if session.terms == :cooks { "Too late" } else { "Fell short" }
    none => if session.game.objection() is none { "Ready" } else { "Not ready" }
  }
}

view Mark(index: Int) {
  if stage.is_premiere and stage.act == :rehearsal(index) {
    <small>"Under way…"</small>
    return
  }

  match session.wrong_steps.get(index) {
    none => <small>"Not checked"</small>
    some(none) => <small class="success">"✓ Matches"</small>
    some(some(step)) => <small class="danger">"✗ Step {step}"</small>
  }
}
