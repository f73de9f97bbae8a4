// A patch that covers the spot of a click or tap for a moment. It takes the second half of a double
// click, which would otherwise land on whatever the first half uncovered.
import ./vector { Vector }

// In pixels of the window. shield.css gives its size.
var center: Vector? = none

pub action raise(x: F64, y: F64) {
  restart if running

  @center = Vector { x, y }
  await sleep(500ms)
  @center = none
}

// A finger that outstays it would click what's underneath, unless its touch is prevented.
pub view Shield() {
  if @center is some(center) {
    <div
      class="shield"
      style.left="{center.x}px"
      style.top="{center.y}px"
      on.touchstart={event.prevent_default()}
    ></div>
  }
}
