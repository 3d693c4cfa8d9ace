// The introduction, the key to the board, and the rules in full.
import widgets/dialog
import widgets/shortcuts
import ../rules/grid { Square }
import ../rules/kitchen { Area }
import ../rules/route { max_steps }
import ../rules/scene { extra_turns }
import ../rules/terms { cook_steps }
import ../state/keys
import ../state/session
import ./kitchen_layout { CreakyBoard, Rug }
import ./senses_overlay { HeardMark, SeenMark }

pub view Introduction() {
  <section class="introduction" aria-label="Introduction">
    if session.terms == :cooks {
      <h2>"The cook is on her way"</h2>
      <p>
        "Send "<b>"four wind-up decoys"</b>" past the cat, and build a "<b>"model"</b>
        " that matches. Then "<b>"the fifth"</b>" draws her off, and "<b>"the real mouse"</b>
        " has {cook_steps} steps to reach her collar."
      </p>
    } else {
      <h2>"Who will bell the cat?"</h2>
      <p>
        "She never acts by chance, but nobody knows her habits. Send "<b>"five wind-up decoys"</b>
        " past her, build a "<b>"model cat"</b>" that matches the replays, and then steer "
        <b>"one real mouse"</b>" to her collar."
      </p>
    }
  </section>
}

pub view Legend() {
  <ul class="legend">
    <Entry words="A rug silences every step">
      <g transform="translate(-50 -50)"><Rug area={one_square}/></g>
    </Entry>
    <Entry words="Your model would see a mouse"><SeenMark/></Entry>
    <Entry words="Any cat hears a creaky board"><CreakyBoard/></Entry>
    <Entry words="Your model would hear a step"><g transform="scale(2.2)"><HeardMark/></g></Entry>
  </ul>
}

const one_square = Area { corner: Square { column: 0, row: 0 }, width: 1, height: 1 }

view Entry(words: Str, children: view()) {
  <li><svg viewBox="-50 -50 100 100" aria-hidden="true">children()</svg>{words}</li>
}

pub view Help(on.close) {
  <dialog.Dialog class="help" aria-labelledby="help-title" on.close={on.close()}>
    <header>
      <h2 id="help-title">"How to play"</h2>
      <button on.click={on.close()}>"Close"</button>
    </header>
    <Aim/>
    <CooksKitchens/>
    <GameLinks/>
    <TurnOrder/>
    <SmallPrint/>
    <div class="keys">
      <div><h3>"Keys for drawing"</h3><shortcuts.Sheet commands={keys.drawing_keys}/></div>
      <div><h3>"Keys for a replay"</h3><shortcuts.Sheet commands={keys.replay_keys}/></div>
    </div>
  </dialog.Dialog>
}

view Aim() {
  <ol>
    <li>
      <b>"Rehearse. "</b>
      "Draw a decoy's path of up to {max_steps} steps, and let it go. Each of the five runs only once. Two can go together, which is the only way to see which she prefers."
    </li>
    <li>
      <b>"Model her. "</b>
      "Choose one answer for each of her five habits. Your model is run through every rehearsal, and its first wrong step is marked."
    </li>
    <li>
      <b>"Bell her. "</b>
      "When the model matches, plot the real mouse's route onto her square from right behind her. A spare decoy may go along. Every ordinary kitchen has a safe route that needs none."
    </li>
  </ol>
}

view CooksKitchens() {
  <h3>"The cook's kitchens, 1000 to 1029"</h3>
  <ul>
    <li>
      <b>"It takes two. "</b>
      "The real mouse always goes with a decoy, to draw the cat off. That one is kept back, so rehearsals may use only four. They're otherwise the same, with up to {max_steps} steps and no cook."
    </li>
    <li>
      <b>"The cook comes in after step {cook_steps}. "</b>
      "A plan is two routes, of 1 to {cook_steps} steps each. A belling or a catch on step {cook_steps} counts, and nothing later does. A mouse that's still loose loses."
    </li>
    <li>
      <b>"Her preference matters. "</b>
      "Some plan bells her, but none would suit all four preferences, and no lone mouse could do it in time."
    </li>
  </ul>
}

view GameLinks() {
  <h3>"Taking a game with you"</h3>
  <ul>
    <li>
      <b>"Copy game link "</b>
      "is offered once a kitchen has had a rehearsal. Open the link in another browser, such as your phone's, to play on there. It carries that kitchen's rehearsals, your model and the real mouse's run, but no route that you're still drawing."
    </li>
    <li>
      <b>"To bring the game back, "</b>
      "copy a new link there. A link never gives back a decoy or the mouse, so it can't be used where it would undo a rehearsal or change a game that's over."
    </li>
    <li>
      <b>"A link asks first "</b>
      "if it would end a game that isn't over here, even one that you haven't begun, or if it would change or clear a card that you've chosen. Unless you say yes, your game stays as it was."
    </li>
  </ul>
}

view TurnOrder() {
  <h3>"Each step, in order"</h3>
  <ol>
    <li>
      <b>"The mice move "</b>
      "one square, or wait. One that walks into her from the front or the side is caught. One that reaches her collar costs her the rest of the step."
    </li>
    <li>
      <b>"She notices "</b>
      "any mouse that she sees or hears, and a yellow ! says so. Furniture blocks sight, but not sound. A mouse that waits makes no sound."
    </li>
    <li><b>"She chooses "</b>"one of them. If there's none, her memory decides what she does."</li>
    <li>
      <b>"She chases, "</b>
      "by a shortest way round the furniture. She steps forward if that brings her closer, and otherwise turns. She catches any mouse on the square that she steps onto."
    </li>
  </ol>
}

view SmallPrint() {
  <h3>"The small print"</h3>
  <ul>
    <li>"Distances for hearing and preference are squares across plus squares down."</li>
    <li>
      "Of two mice that are equally far, she takes the one that she noticed first. If she notices both at once, the violet decoy counts as the later."
    </li>
    <li>
      "A cat who can turn either way prefers her right. To go back, one who swerves first turns right."
    </li>
    <li>"A homebody who is back on her cushion turns to face the way that she began."</li>
    <li>
      "A mouse whose route has run out stands still. The replay goes on for {extra_turns} steps after the longest route."
    </li>
  </ul>
}
