// The keys for walking that are down just now.
import ./compass { Compass }
import ./vector { Vector }

// These are physical keys, so W, A, S and D are in the same place on every layout.
table direction_of(code: Str) -> Compass? {
  "ArrowRight" or "KeyD" => :east
  "ArrowUp" or "KeyW"    => :north
  "ArrowLeft" or "KeyA"  => :west
  "ArrowDown" or "KeyS"  => :south
  else                   => none
}

var codes = Set<Text>()

// Two keys for one direction count as one, and opposite directions cancel out.
pub fn heading() -> Vector {
  var sum = Vector {}
  for side in Compass.all {
    if @codes.any(code => direction_of(code) == side) { sum += side.unit() }
  }

  sum
}

// Returns whether it was a key for walking.
pub fn press(key: KeyEvent) -> Bool {
  if direction_of(key.code) is none or key.ctrl or key.meta or key.alt { return false }
  key.prevent_default()
  @codes.add(key.code)
  true
}

pub fn release(key: KeyEvent) { _ = @codes.swap_remove(key.code) }

pub fn release_all() { @codes = Set<Text>() }
