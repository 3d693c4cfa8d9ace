// Says in words what happens on a step of a replay.
import ../rules/cast
import ../rules/cat { Reason }
import ../rules/reel { Reel, deed }
import ../rules/scene { Frame, Scene }
import ../rules/sketch { Habit }

pub fn what_happened(reel: Reel, step: Int) -> Text {
  if step == 0 { return "The cat is on her cushion." }
  (before, after) = (reel.frames[step - 1], reel.frames[step])
  var sentences: List<Text> = ["She {mood(after)} and {deed(before.cat, after.cat).words}."]
  for index, mouse in after.mice {
    if mouse.fate == before.mice[index].fate { continue }
    who = cast.role(index, reel.is_real).name_in_text
    if mouse.fate == :at_collar {
      sentences.insert(0, "{capitalized(who)} reaches her collar!")
    } else if mouse.at == before.cat.at {
      sentences.insert(0, "{capitalized(who)} runs into her paws!")
    } else {
      sentences.push("She has {who}!")
    }
  }

  sentences.join(" ")
}

fn mood(frame: Frame) -> Str {
  if frame.is_alert { return "notices something" }
  if frame.is_cat_startled() { "is startled" } else { "notices nothing" }
}

// The model keeps no secrets, so this says why it acts as well as what it does.
pub fn what_the_model_did(reel: Reel, step: Int) -> Text {
  if reel.predicted.is_empty() {
    return "Choose all five habits to see your model beside her."
  }

  if reel.wrong_step is some(wrong) and step > wrong {
    return "Your model went wrong at step {wrong}."
  }

  if step == 0 { return "So is your model." }
  lead = if reel.wrong_step == step { "First wrong step: your model" } else { "Your model" }
  "{lead} {model_move(reel.predicted, step, reel.is_real)}."
}

pub fn model_move(scenes: [Scene], step: Int, is_real: Bool) -> Text {
  (before, after) = (scenes[step - 1], scenes[step])
  "{reason_in_words(after.mind.reason, is_real)} and {deed(before.frame.cat, after.frame.cat).words}"
}

fn reason_in_words(reason: Reason, is_real: Bool) -> Text {
  match reason {
    :idle => "notices nothing"
    :saw(mouse) => "sees {cast.role(mouse, is_real).name_in_text}"
    :heard(mouse) => "hears {cast.role(mouse, is_real).name_in_text}"
    :remembered => "remembers a mouse"
    :homeward => "thinks only of her cushion"
    :startled => "is startled"
  }
}

// Such as "sight, memory and turning".
pub fn list_habits(habits: [Habit]) -> Text {
  names = habits.map(habit => habit.name)
  if names.size < 2 { return names.join("") }
  "{names[..names.size - 1].join(", ")} and {names[names.size - 1]}"
}

expect list_habits([:sight]) == "sight"
expect list_habits([:sight, :memory, :turning]) == "sight, memory and turning"

fn capitalized(words: Str) -> Text { words[..1].upper_ascii() + words[1..] }
