// The picture of the kitchen, on which routes are drawn and replays are shown.
import ../rules/kitchen { Kitchen }
import ./geometry { wall }
import ./kitchen_layout { KitchenLayout }

pub view Board(kitchen: Kitchen, children: view(), ...svg) {
  <svg id="board" tabindex="0" viewBox="{-wall} {-wall} {geometry.width} {geometry.height}" ...>
    <KitchenLayout layout={kitchen.layout}/>
    children()
  </svg>
}
