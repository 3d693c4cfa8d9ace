// What the keyboard does. One list feeds both the keys and the help.
import widgets/shortcuts { Command }
import ../rules/route { Move }
import ./drafting
import ./stage

pub type Order = add(Move) | undo | next_hole | step_back | step_forward | play_or_pause

pub const drawing_keys: List<Command<Order>> = [
  Command { id: :add(:step(:north)), label: "Step up", keys: "up" },
  Command { id: :add(:step(:south)), label: "Step down", keys: "down" },
  Command { id: :add(:step(:west)), label: "Step left", keys: "left" },
  Command { id: :add(:step(:east)), label: "Step right", keys: "right" },
  Command { id: :add(:wait), label: "Wait", keys: "w" },
  Command { id: :undo, label: "Undo", keys: "backspace" },
  Command { id: :next_hole, label: "Start from the next hole", keys: "h" },
]

pub const replay_keys: List<Command<Order>> = [
  Command { id: :step_back, label: "Step back", keys: "left" },
  Command { id: :step_forward, label: "Step forward", keys: "right" },
  Command { id: :play_or_pause, label: "Play or pause", keys: "p" },
]

var listener = shortcuts.Listener()

pub fn press(event: KeyEvent) {
  order =
    @listener.press(event, if stage.reel is none { drawing_keys } else { replay_keys }) else return
  match order {
    :add(move) => drafting.add_move(move)
    :undo => drafting.undo()
    :next_hole => drafting.try_next_hole()
    :step_back => stage.go_to_step(stage.step - 1)
    :step_forward => stage.go_to_step(stage.step + 1)
    :play_or_pause => stage.play_or_pause()
  }
}
