// Steering by mouse and finger on the page. press, grip and passages test the rules with no page.
import random
import test_tabs { BrowserTab, becomes_true, css, open_tab, wait }
import ./days { Day }
import ./page_helpers {
  line_of_guide, open_game, open_phone, pick_day, pick_tour, position_of, text_of,
}

with test_tabs

test "the guide walks to a pointer that's held down, through the door, and ignores one that isn't" {
  tab = open_tab("/")
  tab.set_frame_rate(15)
  tab.point_at(css(".map"), 720.0, 300.0)
  wait(300ms)
  expect position_of(tab, "guide") == Vector { x: 220.0, y: 300.0 }
  tab.pointer_down()
  wait(6s)
  expect position_of(tab, "guide").distance_to(Vector { x: 720.0, y: 300.0 }) < 11.0
  tab.pointer_up()
  tab.point_at(css(".map"), 720.0, 400.0)
  wait(500ms)
  expect position_of(tab, "guide").y < 311.0
}

test "the guide finds her way round a sofa to the pointer" {
  tab = open_tab("/")
  tab.set_frame_rate(15)
  tab.point_at(css(".map"), 60.0, 505.0)
  tab.pointer_down()
  wait(2500ms)
  expect position_of(tab, "guide").distance_to(Vector { x: 60.0, y: 505.0 }) < 11.0
}

test "the guide follows a pointer that's dragged" {
  tab = open_tab("/")
  tab.set_frame_rate(15)
  tab.point_at(css(".map"), 320.0, 300.0)
  tab.pointer_down()
  wait(300ms)
  tab.point_at(css(".map"), 220.0, 420.0)
  wait(1500ms)
  expect position_of(tab, "guide").distance_to(Vector { x: 220.0, y: 420.0 }) < 11.0
}

test "the guide walks up to a press at the foot of a wall, and stands still there" {
  tab = open_tab("/")
  tab.set_frame_rate(15)
  tab.point_at(css(".map"), 246.0, 83.0)
  tab.pointer_down()
  wait(2s)
  arrived_at = position_of(tab, "guide")
  wait(70ms)
  expect position_of(tab, "guide") == arrived_at
  expect arrived_at.distance_to(Vector { x: 246.0, y: 83.0 }) < 21.0
}

test "an interrupted touch stops the guide" {
  tab = open_phone()
  tab.finger_down(css(".map"), 220.0, 500.0)
  wait(300ms)
  tab.cancel_touch()
  stopped_at = position_of(tab, "guide")
  wait(500ms)
  expect stopped_at.y > 320.0 and position_of(tab, "guide") == stopped_at
}

// A phone asks for a context menu when a finger has been still for about half a second.
test "a long press goes on steering" {
  tab = open_phone()
  tab.set_frame_rate(15)
  tab.finger_down(css(".map"), 220.0, 490.0)
  wait(500ms)
  tab.fire_event(css(".map"), "contextmenu")
  wait(1500ms)
  expect position_of(tab, "guide").distance_to(Vector { x: 220.0, y: 490.0 }) < 11.0
}

test "a finger that's held goes on steering after another has brushed the map" {
  tab = open_phone()
  tab.set_frame_rate(15)
  tab.finger_down(css(".map"), 220.0, 490.0)
  wait(300ms)
  tab.finger_down(css(".map"), 220.0, 120.0, finger: 2)
  tab.finger_up(finger: 2)
  wait(2s)
  expect position_of(tab, "guide").distance_to(Vector { x: 220.0, y: 490.0 }) < 11.0
}

// Each finger has a place of its own in Monday's lobby, too far off to be reached.
table Finger | place: Vector {
  thumb      | Vector { x: 430.0, y: 300.0 }
  index      | Vector { x: 20.0, y: 300.0 }
  middle     | Vector { x: 220.0, y: 500.0 }
}

// A finger or the key goes down if it's up, and up if it's down.
type Gesture = finger(Finger) | up_key | context_menu

const gestures: List<Gesture> =
  Finger.all.map(finger => Gesture.finger(finger)) + [:up_key, :context_menu]

// Each run takes seconds in Chromium, so this draws a few runs of full length.
test "the guide follows the latest finger that's still held, or else the keys" {
  set_time_limit(120s)
  var rng = random.new(u32(each(0..12)))
  tab = open_game()
  tab.set_frame_rate(20)
  map = css(".map")
  var fingers = List<Finger>(), is_key_held = false
  for _ in 0..8 {
    match gestures[rng.below(gestures.size)] {
      :finger(finger) => if fingers.has(finger) {
        tab.finger_up(finger: Int(finger) + 1)
        fingers.retain(other => other != finger)
      } else {
        tab.finger_down(map, finger.place.x, finger.place.y, finger: Int(finger) + 1)
        fingers.push(finger)
      }
      :up_key => {
        if is_key_held { tab.key_up("up") } else { tab.key_down("up") }
        is_key_held = not is_key_held
      }
      :context_menu => tab.fire_event(map, "contextmenu")
    }

    here = position_of(tab, "guide")
    by_keys = if is_key_held { Vector { y: -1.0 } } else { Vector {} }
    wanted = fingers.last().map(finger => (finger.place - here).unit()) else by_keys
    wait(150ms)
    expect (position_of(tab, "guide") - here).unit().distance_to(wanted) < 0.1
  }
}

fn press_at(tab: BrowserTab, x: F64, y: F64) {
  tab.set_frame_rate(10)
  tab.point_at(css(".map"), x, y)
  tab.pointer_down()
}

// Lets time pass, and counts how often the guide crosses each wall, which is given by its x.
fn passes(tab: BrowserTab, walls: [F64], seconds: Int) -> List<Int> {
  var counts = List.filled(walls.size, 0), was = position_of(tab, "guide").x
  for _ in 0..seconds * 2 {
    wait(500ms)
    now = position_of(tab, "guide").x
    for i, wall in walls {
      if (was < wall) != (now < wall) { counts[i] += 1 }
    }

    was = now
  }

  counts
}

fn resting_place(tab: BrowserTab) -> Vector {
  place = position_of(tab, "guide")
  expect not becomes_true(500ms, () => position_of(tab, "guide") != place)
  place
}

test "a press that's held on a door, its far doormat or the glass takes the guide through once" {
  set_time_limit(120s)
  (x, y) = each((540.0, 300.0), (610.0, 300.0), (540.0, 235.0))
  tab = open_game()
  press_at(tab, x, y)
  expect passes(tab, [540.0], 15) == [1]
  expect resting_place(tab).x > 600.0
  expect line_of_guide(tab) == ["You", "Otto", "Kofi", "Priya"]
  expect tab.texts(css(".stranded .name")) == ["Mabel", "Walt"]
  expect text_of(tab, ".stranded h2") == "At the shoe shop"
  expect position_of(tab, "mabel").x < 480.0
}

test "a press that's held on Monday's sign takes the guide through its door once" {
  set_time_limit(120s)
  tab = open_game()
  press_at(tab, 540.0, 221.0)
  expect passes(tab, [540.0], 8) == [1]
  expect resting_place(tab).x > 600.0
  expect line_of_guide(tab) == ["You", "Otto", "Kofi", "Priya"]
  expect tab.texts(css(".stranded .name")) == ["Mabel", "Walt"]
}

test "a press that's held on a sign to the side of its door takes the guide through it" {
  set_time_limit(120s)
  tab = open_game()
  pick_tour(tab, 313)
  press_at(tab, 186.0, 300.0)
  wait(8s)
  outside = resting_place(tab)
  expect (outside.x - 100.0).abs() < 48.0 and 360.0 < outside.y < 392.0
}

test "a press on the bare wall beyond a sign walks the guide straight at it" {
  tab = open_game()
  press_at(tab, 540.0, 140.0)
  wait(1s)
  way = position_of(tab, "guide") - Vector { x: 220.0, y: 300.0 }
  expect way.unit().distance_to(Vector { x: 320.0, y: -160.0 }.unit()) < 0.01
  wait(3s)
  expect position_of(tab, "guide").x == 509.0 and line_of_guide(tab).size == 6
}

test "a slip of the mouse doesn't take the guide back through a door, but a new press does" {
  set_time_limit(120s)
  tab = open_game()
  press_at(tab, 540.0, 300.0)
  expect passes(tab, [540.0], 15) == [1]
  outside = resting_place(tab)
  tab.point_at(css(".map"), 534.0, 305.0)
  expect resting_place(tab) == outside
  tab.pointer_up()
  press_at(tab, 540.0, 300.0)
  expect passes(tab, [540.0], 10) == [1]
  expect resting_place(tab).x < 480.0
}

test "a press that's dragged to the side that the guide left takes her back through the door" {
  set_time_limit(120s)
  tab = open_game()
  press_at(tab, 540.0, 300.0)
  expect becomes_true(5s, () => position_of(tab, "guide").x > 600.0)

  // She's still stepping out of the door at first, and has been standing outside it by the last.
  wait(each(0s, 500ms, 3s))
  tab.point_at(css(".map"), 300.0, 300.0)
  expect passes(tab, [540.0], 6) == [1]
  expect resting_place(tab).distance_to(Vector { x: 300.0, y: 300.0 }) < 11.0
}

test "a press on open ground two doors away takes the guide through each of them once" {
  set_time_limit(120s)
  tab = open_game()
  pick_day(tab, :saturday)
  press_at(tab, 1000.0, 180.0)
  expect passes(tab, [380.0, 820.0], 12) == [1, 1]
  expect resting_place(tab).distance_to(Vector { x: 1000.0, y: 180.0 }) < 11.0
}

test "a finger that has taken the guide through a door doesn't again after another has steered" {
  tab = open_phone()
  tab.set_frame_rate(10)
  tab.finger_down(css(".map"), 260.0, 300.0)
  tab.finger_move(css(".map"), 500.0, 300.0)
  expect passes(tab, [540.0], 4) == [1]
  tab.finger_down(css(".map"), position_of(tab, "guide").x - 250.0, 300.0, finger: 2)
  expect becomes_true(10s, () => position_of(tab, "guide").x < 400.0)
  tab.finger_up(finger: 2)
  expect passes(tab, [540.0], 4) == [0]
  expect resting_place(tab).x > 440.0
}

test "a still finger doesn't push its door again when another has led the guide into it" {
  tab = open_game()
  tab.set_frame_rate(10)
  tab.finger_down(css(".map"), 540.0, 300.0)
  expect becomes_true(5s, () => position_of(tab, "guide").x > 500.0)

  // A finger that brushes the map doesn't keep the first from finishing its own push.
  tab.finger_down(css(".map"), 400.0, 400.0, finger: 2)
  wait(100ms)
  tab.finger_up(finger: 2)
  expect becomes_true(3s, () => position_of(tab, "guide").x > 600.0)
  wait(1s)

  tab.finger_down(css(".map"), 460.0, 300.0, finger: 2)
  expect becomes_true(3s, () => tab.is_disabled(css(".send-back")))
  tab.finger_up(finger: 2)
  expect passes(tab, [540.0], 3) == [0]

  // Once it's dragged, it's no longer held still.
  tab.finger_move(css(".map"), 400.0, 300.0)
  expect passes(tab, [540.0], 3) == [1]
}

// Lets time pass, and returns the number on each door that the guide goes into, in order.
fn doors_entered(tab: BrowserTab, day: Day, seconds: Int) -> List<Int> {
  doors = copy day.tour().district.doors
  var numbers = List<Int>(), was_inside = false
  for _ in 0..seconds * 5 {
    wait(200ms)
    here = position_of(tab, "guide")
    inside = doors.first_where(door => door.area.has(here))
    if inside is some(door) and not was_inside { numbers.push(door.capacity) }
    was_inside = inside is not none
  }

  numbers
}

test "a press on a door that's off to one side, or on its far doormat, takes the guide through" {
  set_time_limit(120s)
  tab = open_game()
  pick_day(tab, :tuesday)
  press_at(tab, each(380.0, 450.0), 220.0)
  expect doors_entered(tab, :tuesday, 10) == [4]
  expect 440.0 < resting_place(tab).x < 500.0
  expect line_of_guide(tab) == ["You", "Priya", "Yuki", "Ingrid"]
  expect tab.texts(css(".stranded .name")) == ["Kofi", "Bruno", "Mabel", "Otto"]
  expect text_of(tab, ".stranded h2") == "At the shoe shop"
  expect position_of(tab, "kofi").x < 320.0
}

test "the guide goes round the canal to a door that's pressed, and not through a nearer one" {
  set_time_limit(120s)
  tab = open_game()
  pick_day(tab, :wednesday)
  press_at(tab, 580.0, 180.0)
  expect becomes_true(4s, () => position_of(tab, "guide").x < 80.0)
  expect doors_entered(tab, :wednesday, 11) == [5]
  expect resting_place(tab).x > 640.0
  expect line_of_guide(tab) == ["You", "Otto", "Mabel", "Kofi", "Luz"]
}

test "the guide passes the mouth of one door on her way to another that's pressed" {
  set_time_limit(120s)
  tab = open_game()
  pick_day(tab, :friday)
  press_at(tab, 340.0, 500.0)
  wait(3s)
  expect resting_place(tab).distance_to(Vector { x: 340.0, y: 500.0 }) < 11.0
  tab.pointer_up()
  press_at(tab, 380.0, 180.0)
  expect doors_entered(tab, :friday, 10) == [2]
  expect resting_place(tab).distance_to(Vector { x: 470.0, y: 180.0 }) < 11.0
  expect line_of_guide(tab) == ["You", "Bruno"]
}

test "a press on a door that's straight beyond another takes the guide through each once" {
  set_time_limit(120s)
  tab = open_game()
  pick_day(tab, :saturday)
  press_at(tab, 820.0, 180.0)
  expect doors_entered(tab, :saturday, 15) == [5, 4]
  expect resting_place(tab).distance_to(Vector { x: 910.0, y: 180.0 }) < 11.0
}

test "a press on open ground beyond a door doesn't choose the door for the player" {
  set_time_limit(120s)
  tab = open_game()
  press_at(tab, 960.0, 520.0)
  expect doors_entered(tab, :monday, 10).is_empty()
  expect position_of(tab, "guide").x == 509.0
}

test "a press that's dragged off a door gives it up" {
  set_time_limit(120s)
  tab = open_game()
  pick_day(tab, :wednesday)
  press_at(tab, 580.0, 180.0)
  expect doors_entered(tab, :wednesday, 1).is_empty()
  tab.point_at(css(".map"), 300.0, 500.0)
  expect doors_entered(tab, :wednesday, 5).is_empty()
  expect resting_place(tab).distance_to(Vector { x: 300.0, y: 500.0 }) < 11.0
  expect line_of_guide(tab).size == 9
}

test "lifting a press gives its door up" {
  tab = open_game()
  pick_day(tab, :wednesday)
  press_at(tab, 580.0, 180.0)
  wait(1s)
  tab.pointer_up()
  expect 230.0 < resting_place(tab).x < 280.0
}

test "a still finger goes on meaning its door as a phone's map scrolls under it" {
  set_time_limit(120s)
  (width, height) = each((390, 800), (800, 390))
  tab = open_phone()
  tab.resize(width, height)
  pick_day(tab, :tuesday)
  tab.set_frame_rate(10)
  tab.finger_down(css(".map"), 380.0, 220.0)
  expect doors_entered(tab, :tuesday, 5) == [4]
  expect position_of(tab, "guide").x > 400.0
  expect line_of_guide(tab) == ["You", "Priya", "Yuki", "Ingrid"]
}

test "a finger that ends a demonstration means the door that it was put on, though the map jumps" {
  set_time_limit(120s)
  tab = open_phone()
  pick_day(tab, :wednesday)
  tab.set_frame_rate(10)
  tab.click("Show me how")
  expect becomes_true(15s, () => position_of(tab, "guide").x > 600.0)
  tab.finger_down(css(".map"), 580.0, 180.0)
  expect doors_entered(tab, :wednesday, 10) == [5]
}
