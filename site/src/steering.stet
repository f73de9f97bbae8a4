// The keys that the player is holding, and the direction that they add up to.
import ./compass { Compass }
import ./vector { Vector }

// These are physical keys, so W, A, S and D are in the same place on every layout.
table direction_of(code: Str) -> Compass? {
  "ArrowRight" or "KeyD" => :east
  "ArrowUp" or "KeyW"    => :north
  "ArrowLeft" or "KeyA"  => :west
  "ArrowDown" or "KeyS"  => :south
  else                   => none
}

var held_keys = Set<Text>()

pub fn heading() -> Vector {
  var sum = Vector {}
  for side in Compass.all {
    if @held_keys.any(code => direction_of(code) == side) { sum += side.unit() }
  }

  sum
}

// Returns whether it was a key for walking.
pub fn press(key: KeyEvent) -> Bool {
  if direction_of(key.code) is none or key.ctrl or key.meta or key.alt { return false }
  key.prevent_default()
  @held_keys.add(key.code)
  true
}

pub fn release(key: KeyEvent) { _ = @held_keys.swap_remove(key.code) }

pub fn let_go() { @held_keys = Set<Text>() }
