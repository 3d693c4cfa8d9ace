// How the game ended, and what the cat's habits really were.
import ../rules/deal { Deal }
import ../rules/mouse { Fate }
import ../rules/terms { Terms }
import ../state/session
import ./figures { Bell }
import ./narration

pub view Ending(outcome: Fate, answer: Deal) {
  <section class="ending" class.won={outcome == :at_collar} role="status" aria-label="The ending">
    <svg viewBox="-16 -16 32 32" aria-hidden="true"><Bell/></svg>
    <div>
      <h2>{headline(outcome, answer.terms)}</h2>
      <p>"{story(outcome, answer)} {marks(answer)}"</p>
    </div>
    <a class="button primary" href="?kitchen={deal.another(session.number)}">"Another cat"</a>
  </section>
}

table headline(outcome: Fate, terms: Terms) -> Str {
  :at_collar | _         => "The cat is belled!"
  :caught    | _         => "The cat has had her supper."
  :loose     | :ordinary => "The mouse lost its nerve."
  :loose     | :cooks    => "The cook came in."
}

fn story(outcome: Fate, answer: Deal) -> Text {
  shortest = answer.safe_plan[0].moves.size
  if outcome != :at_collar {
    return "There was a safe {answer.terms.noun} of {shortest} steps."
  }

  steps = session.performance?.last_step() else panic("the game is over")
  spare = session.game.decoys_left().with_noun("decoy", "decoys")
  comparison = if steps > shortest { ", where {shortest} would do," } else { "," }
  "It took {steps} steps{comparison} with {spare} to spare."
}

fn marks(answer: Deal) -> Text {
  missed = session.game.sketch.differences(answer.cat)
  if missed.is_empty() { return "Your model had all five of her habits." }
  "Your model missed her {narration.list_habits(missed)}."
}
