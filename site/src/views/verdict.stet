// How the model stands against all of the rehearsals.
import ../state/session
import ../state/stage
import ./hint_buttons { ModelHint }

pub view Verdict() {
  live first_wrong = session.wrong_steps.find_where(step => step is not none)

  <div class="verdict">
    <p id="verdict" role="status">{verdict()}</p>
    if not stage.is_premiere and @first_wrong is some(index) {
      <button class="small" on.click={stage.open(:rehearsal(index))}>"Show me"</button>
    }
    if not stage.is_premiere and session.model is not none { <ModelHint class="small"/> }
  </div>
}

fn verdict() -> Text {
  if stage.is_premiere { return "Watch closely…" }
  total = session.game.rehearsals.size
  if session.model is none {
    return "Choose all five habits, and the model is checked against every rehearsal."
  }

  wrong = session.wrong_steps.count(step => step is not none)
  if wrong > 0 {
    return "✗ It goes wrong in {wrong} of {total.with_noun("rehearsal", "rehearsals")}."
  }

  others = session.suspects.size - 1
  if others == 0 {
    return "✓ It matches every rehearsal, and no other cat does. This is her."
  }

  "✓ It matches every rehearsal, but so {if others == 1 { "does" } else { "do" }} {others.with_noun("other cat", "other cats")}."
}
