// What a cat can see and hear from where she stands.
import ./grid { Bearing, Pose, Square }
import ./habits { Hearing, Sight }
import ./kitchen { Kitchen }

// Whether this sight would cover a square in an empty room.
pub fn is_in_view(sight: Sight, bearing: Bearing) -> Bool {
  // No cat has eyes in the back of her head.
  claim if result { bearing.forward >= 0 }

  (forward, sideways) = (bearing.forward, bearing.rightward.abs())
  match sight {
    :stare => forward > 0 and sideways == 0
    :wedge => sideways < forward <= 3
    :wide => 0 <= forward <= 2 and sideways <= 2
    :motion => sideways < forward
  }
}

// Whether this hearing would catch a step on bare floor.
pub fn is_in_earshot(hearing: Hearing, bearing: Bearing) -> Bool {
  distance = bearing.forward.abs() + bearing.rightward.abs()
  match hearing {
    :dull => false
    :close => distance <= 2
    :keen => distance <= 4
    :one_ear => distance <= 4 and bearing.rightward >= 0
  }
}

pub fn sees(kitchen: Kitchen, sight: Sight, cat: Pose, mouse: Square, has_moved: Bool) -> Bool {
  (has_moved or sight != :motion)
    and is_in_view(sight, cat.bearing(mouse))
    and kitchen.has_clear_view(cat.at, mouse)
}

// Whether she hears a mouse step onto a square. Sound passes through furniture.
pub fn hears(kitchen: Kitchen, hearing: Hearing, cat: Pose, step: Square) -> Bool {
  // The player is told these two, and relies on them for every cat.
  claim if kitchen.tile(step) == :rug { not result }
  claim if kitchen.tile(step) == :creaky { result }

  match kitchen.tile(step) {
    :bare => is_in_earshot(hearing, cat.bearing(step))
    :creaky => true
    :rug | :furniture => false
  }
}
