// How the model stands against all of the rehearsals.
import ../state/session
import ../state/stage
import ./hint_buttons { ModelHint }

// The first rehearsal that the model gets wrong, and the step at which it does.
fn first_slip() -> (Int, Int)? {
  index = try session.wrong_steps.find_where(step => step is not none)
  (index, try session.wrong_steps[index])
}

pub view Verdict() {
  <div class="verdict">
    <p id="verdict" role="status">{verdict()}</p>
    if not stage.is_premiere and session.model is not none {
      if first_slip() is some((index, _)) {
        <button class="small" on.click={show(index)}>"Show me"</button>
      }
      <ModelHint class="small"/>
    }
  </div>
}

fn show(rehearsal: Int) {
  stage.open(:rehearsal(rehearsal))
  Window.scroll_into_view("board")
}

fn verdict() -> Text {
  if stage.is_premiere { return "Watch closely…" }
  if session.model is none {
    return "Choose all five habits, and the model is checked against every rehearsal."
  }

  if first_slip() is some((index, step)) {
    return "✗ It goes wrong at step {step} of rehearsal {index + 1}."
  }

  match session.suspects.size - 1 {
    0 => "✓ It matches every rehearsal, and no other cat does. This is her."
    1 => "✓ It matches every rehearsal, but so does one other cat."
    others => "✓ It matches every rehearsal, but so do {others.with_commas()} other cats."
  }
}
