// The blueprint on which the player puts the model cat together.
import ../rules/sketch { Choice, Habit }
import ../state/session
import ./diagrams { Diagram }

pub view ModelPanel() {
  <section class="blueprint" aria-labelledby="model-title">
    <header><h2 id="model-title">"Your model cat"</h2></header>
    for habit in Habit.all { <HabitRow habit={habit}/> }
  </section>
}

view HabitRow(habit: Habit) {
  live chosen = session.game.sketch.choice(habit)

  <div class="habit" role="group" aria-label={habit.title} data-habit={habit.name}>
    <p>
      <b>"{habit.title} "</b>
      if @chosen is some(choice) { {choice.words().1} } else { <i>{habit.question}</i> }
    </p>
    <div class="choices">
      for index, choice in habit.choices() key index {
        <ChoiceCard choice={choice} is_chosen={@chosen == choice}/>
      }
    </div>
  </div>
}

view ChoiceCard(choice: Choice, is_chosen: Bool) {
  (title, detail) = choice.words()

  <button
    class="plain choice"
    aria-pressed={is_chosen}
    data-tip={detail}
    on.click={session.choose(choice)}
  >
    <Diagram choice={choice}/>
    {title}
  </button>
}
