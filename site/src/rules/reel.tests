import ./grid { Direction }
import ./helpers { at }

fn deed_from_e4(square: Str, facing: Direction) -> Deed {
  deed(Pose { at: at("e4"), facing: :south }, Pose { at: at(square), facing })
}

test "left and right are the cat's own" {
  expect Direction.all.map(facing => deed_from_e4("e4", facing))
    == [:turn_about, :turn_left, :keep_still, :turn_right]
  expect deed_from_e4("e5", :south) == :step
  expect deed_from_e4("f4", :east) == :swerve_left and deed_from_e4("d4", :west) == :swerve_right
}
