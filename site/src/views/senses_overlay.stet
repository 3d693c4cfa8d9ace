// Shades the squares where the model would see a mouse, and rings those where it would hear a step.
import ../rules/grid { Pose, all_squares }
import ../rules/senses
import ../state/session
import ./geometry { placed }

pub view Senses(cat: Pose) {
  live sketch = session.game.sketch

  <g class="senses">
    for square in all_squares
        if session.kitchen.is_open(square) and square != cat.at
        key square.index() {
      if @sketch.sight is some(sight) and senses.sees(session.kitchen, sight, cat, square, true) {
        <g data-seen={square.name()} transform={placed(square)}><SeenMark/></g>
      }
      if @sketch.hearing is some(hearing) and senses.hears(session.kitchen, hearing, cat, square) {
        <g data-heard={square.name()} transform={placed(square)}><HeardMark/></g>
      }
    }
  </g>
}

pub view SeenMark() {
  <rect class="seen" x="-47" y="-47" width="94" height="94" rx="9"/>
}

pub view HeardMark() {
  <path
    class="heard"
    d="M -7 -7 q -5 7 0 14 M -15 -12 q -9 12 0 24 M 7 -7 q 5 7 0 14 M 15 -12 q 9 12 0 24"
  />
}
