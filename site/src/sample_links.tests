// Links to games in kitchen 1, and what the page says when it can't use one. Each begins with the
// rehearsal h7 h6 h5, and has all of her true habits unless its comment says otherwise.

// These have only that rehearsal. `older` has only Wide, and `begun` spins, which is wrong.
pub const full = "/?kitchen=1&g=34144Rh7uuZe73eb47d"
pub const older = "/?kitchen=1&g=30000Rh7uuZ19a683ea"
pub const begun = "/?kitchen=1&g=34134Rh7uuZ22998af3"

// These add a decoy that waits in a3, and a pair from a3 and i6.
pub const further = "/?kitchen=1&g=34144Rh7uuRa3wZ17f67aa6"
pub const more = "/?kitchen=1&g=34144Rh7uuRa3rrrrVi6uuZ6a50a23b"

// This adds i6 h6 h7 g7. Then `near` adds a pair that leaves two cats, and `sure` a pair that
// leaves only her.
pub const two = "/?kitchen=1&g=34144Rh7uuRi6ldlZ5b1cf2f6"
pub const near = "/?kitchen=1&g=34144Rh7uuRi6ldlRi6lVh7wZe518d852"
pub const sure = "/?kitchen=1&g=34144Rh7uuRi6ldlRh7uVi6uZ1314cfea"

// In these the real mouse has gone.
pub const lost = "/?kitchen=1&g=34144Rh7uuMa3wZ1f8c3d6f"
pub const won = "/?kitchen=1&g=34144Rh7uuMh7ulllurdlZe6258c5c"

pub const damaged = "This link can't be used, because it was cut short or changed."

pub const behind =
  "This link can't be used, because it would undo rehearsals that this browser already has."

pub const too_late =
  "This link can't be used, because this kitchen's game is already over in this browser."
