// Says in words what happens on a step of a replay.
import ../rules/reel { Reel, deed }
import ./cast

pub fn what_happened(reel: Reel, step: Int) -> Text {
  if step == 0 { return "The cat is on her cushion." }
  (before, after) = (reel.frames[step - 1], reel.frames[step])
  noticing = if after.is_alert { "notices something and " } else { "" }
  var words = "She {noticing}{deed(before.cat, after.cat).words}."
  for index, mouse in after.mice {
    if not before.mice[index].is_loose() { continue }
    who = cast.role(index, false).label
    match mouse.fate {
      :loose => {}
      :caught => words.add(" {who} caught on {mouse.at.name()}!")
      :at_collar => words.add(" {who} at her collar!")
    }
  }

  words
}
