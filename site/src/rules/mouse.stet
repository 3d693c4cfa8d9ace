// A mouse on the floor. A decoy and the real mouse follow the same rules.
import ./grid { Pose, Square }
import ./kitchen { Kitchen }
import ./route { Move }

pub type Fate = loose | caught | at_collar

pub data Mouse { at: Square, has_moved: Bool = false, fate: Fate = :loose }

pub fn Mouse.is_loose(self) -> Bool { @fate == :loose }

// The mouse after its move.
pub fn Mouse.after(self, move: Move, kitchen: Kitchen, cat: Pose) -> Mouse {
  claim result.at == @at or (@at.distance(result.at) == 1 and kitchen.is_open(result.at))
  claim result.has_moved == (result.at != @at)
  claim if not @is_loose() { result.at == @at and result.fate == @fate }

  // The only way to her collar is onto her square from the one behind it.
  claim if @is_loose() and result.fate == :at_collar { @at == cat.behind() and result.at == cat.at }

  to = move.from(@at)
  if not @is_loose() or move == :wait or not kitchen.is_open(to) {
    return Mouse { ..self, has_moved: false }
  }

  fate: Fate = if to != cat.at {
    :loose
  } else if @at == cat.behind() {
    :at_collar
  } else {
    :caught
  }

  Mouse { at: to, has_moved: true, fate }
}
