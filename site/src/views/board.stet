// The picture of the kitchen, on which routes are drawn and replays are shown.
import ../rules/kitchen { Kitchen }
import ./floor_plan { FloorPlan }
import ./geometry { wall }

pub view Board(kitchen: Kitchen, children: view(), ...svg) {
  <svg id="board" tabindex="0" viewBox="{-wall} {-wall} {geometry.width} {geometry.height}" ...>
    <FloorPlan plan={kitchen.plan}/>
    children()
  </svg>
}
