// A patch that covers the spot of a click or tap for a moment. It takes the second half of a double
// click, which would otherwise land on whatever the first half uncovered.
import ./vector { Vector }

// A second press is half of a double click if it's this soon, and within this many pixels.
const double_click_time = 500ms
const double_click_radius = 30

// In pixels of the window.
var center: Vector? = none

pub action raise(x: F64, y: F64) {
  restart if running

  @center = Vector { x, y }
  await sleep(double_click_time)
  @center = none
}

// A finger that outstays it would click what's underneath, unless its touch is prevented.
pub view Shield() {
  if @center is some(center) {
    <div
      class="shield"
      style.left="{center.x}px"
      style.top="{center.y}px"
      style.width="{2 * double_click_radius}px"
      style.height="{2 * double_click_radius}px"
      on.touchstart={event.prevent_default()}
    ></div>
  }
}
