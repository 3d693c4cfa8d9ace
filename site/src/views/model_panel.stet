// The blueprint on which the player puts the model cat together.
import ../rules/habits { all_cats }
import ../rules/sketch { Choice, Habit, Sketch }
import ../state/session
import ../state/stage
import ./diagrams { Diagram }
import ./verdict { Verdict }

pub view ModelPanel() {
  <section class="blueprint" aria-labelledby="model-title">
    <header>
      <h2 id="model-title">"Your model cat"</h2>
      if not stage.is_premiere and not session.game.is_over() {
        <p id="suspects">{suspects_in_words()}</p>
      }
    </header>
    for habit in Habit.all { <HabitRow habit={habit}/> }
    if stage.answer is none and not session.game.rehearsals.is_empty() { <Verdict/> }
  </section>
}

fn suspects_in_words() -> Text {
  total = all_cats.size.with_commas()
  if session.game.rehearsals.is_empty() { return "She's one of {total} cats" }
  if session.suspects.size == 1 { return "Only 1 cat in {total} still fits" }
  "{session.suspects.size.with_commas()} of {total} cats still fit"
}

view HabitRow(habit: Habit) {
  live chosen = session.game.sketch.choice(habit)
  live hers = if stage.answer is some(answer) { Sketch.of(answer.cat).choice(habit) } else { none }

  <div class="habit" role="group" aria-label={habit.title} data-habit={habit.name}>
    <p>
      <b>"{habit.title} "</b>
      if (@hers else @chosen) is some(choice) {
        {choice.words().1}
      } else {
        <i>{habit.question}</i>
      }
    </p>
    <div class="choices">
      for index, choice in habit.choices() key index {
        <ChoiceCard choice={choice} is_chosen={@chosen == choice} is_hers={@hers == choice}/>
      }
    </div>
  </div>
}

view ChoiceCard(choice: Choice, is_chosen: Bool, is_hers: Bool) {
  (title, detail) = choice.words()

  // A card that was really disabled would take no focus, so the keyboard couldn't read its tip.
  <button
    class="plain choice"
    aria-pressed={is_chosen}
    aria-disabled={session.game.is_over()}
    data-tip={detail}
    on.click={if not session.game.is_over() { stage.choose(choice) }}
  >
    <Diagram choice={choice}/>
    <span class="title">{title}</span>
    if is_hers { <span class="hers">"Hers"</span> }
  </button>
}
