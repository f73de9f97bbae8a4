import test_tabs { BrowserTab, becomes_true, css, wait }
import ./page_helpers { hold_key, line_of_guide, open_game, pick_day, position_of, text_of }
import ./vector { Vector }

with test_tabs

test "the roster, the count and the advice follow a cut and a splice" {
  tab = open_game()
  expect line_of_guide(tab) == ["You", "Otto", "Kofi", "Priya", "Mabel", "Walt"]
  expect text_of(tab, ".following strong") == "5 of 5"
  expect text_of(tab, ".advice") == "Everyone is with you. Head for the bus!"

  hold_key(tab, "right", 1s)
  expect text_of(tab, ".cut.wanders .name") == "Mabel"
  expect text_of(tab, ".advice")
    == "This door will cut off Mabel, who will wander off to the shoe shop."

  hold_key(tab, "right", 1s)
  expect text_of(tab, ".advice") == "Keep holding to push the door round."
  expect line_of_guide(tab) == ["You", "Otto", "Kofi", "Priya"]
  expect tab.texts(css(".stranded .name")) == ["Mabel", "Walt"]
  expect text_of(tab, ".following strong") == "3 of 5"
  expect text_of(tab, ".stranded h2") == "Off to the shoe shop"

  hold_key(tab, "right", 1500ms)
  wait(3s)
  expect text_of(tab, ".advice") == "Mabel is at the shoe shop. Go and show your umbrella."

  hold_key(tab, "left", 3500ms)
  hold_key(tab, "up", 1500ms)
  wait(1s)
  expect line_of_guide(tab) == ["You", "Otto", "Kofi", "Priya", "Mabel", "Walt"]
  expect text_of(tab, ".following strong") == "5 of 5"
}

test "a leader is listed at a shop within 45 pixels, and stops there for a bag within 19" {
  set_time_limit(120s)
  (front, bag) = (Vector { x: 220.0, y: 106.0 }, css("[data-name=mabel] path[d^='M8-4']"))
  tab = open_game()
  hold_key(tab, "right", 3s)
  var distance = position_of(tab, "mabel").distance_to(front)
  expect distance > 45.0

  // She's drawn to the nearest tenth of a pixel.
  while distance > 19.1 {
    expect text_of(tab, ".stranded h2")
      == if distance < 45.0 { "At the shoe shop" } else { "Off to the shoe shop" }
    expect tab.count(bag) == 0
    wait(20ms)
    nearer = position_of(tab, "mabel").distance_to(front)
    expect nearer < distance
    distance = nearer
  }

  // A frame's walk is under two pixels.
  stopped_at = position_of(tab, "mabel")
  wait(1s)
  expect distance > 17.0 and position_of(tab, "mabel") == stopped_at
  expect tab.count(bag) == 1 and text_of(tab, ".stranded h2") == "At the shoe shop"
}

test "the advice to keep holding ends just when the door has no more need of a push" {
  tab = open_game()
  tab.set_frame_rate(20)
  hold_key(tab, "right", 2s)
  tab.key_down("right")
  while tab.attribute(css(".wings"), "transform") != "rotate(-180.0)" {
    expect text_of(tab, ".advice") == "Keep holding to push the door round."
    wait(50ms)
  }

  // She's still stepping out, so there's no room yet to send anyone back.
  expect tab.is_disabled(css(".send-back"))
  expect text_of(tab, ".advice") == "Mabel is off to the shoe shop. Go and show your umbrella."
}

fn is_last_person_in_view(tab: BrowserTab) -> Bool {
  strip = tab.bounding_box(css(".roster"))
  last = tab.bounding_boxes(css(".person")).last() else panic("nobody is listed")
  last.x + last.width <= strip.x + strip.width + 1.0
}

test "the arrow keys scroll a roster that's too long for the window, once it has the focus" {
  tab = open_game()
  tab.resize(800, 600)
  pick_day(tab, :saturday)
  expect not is_last_person_in_view(tab)
  tab.press_in("Send Mabel to the back", "shift+tab")
  expect tab.is_focused(css(".roster"))
  for _ in 0..8 { tab.press("right") }
  expect becomes_true(5s, () => is_last_person_in_view(tab))
  expect tab.is_visible("Saturday: 12 tourists")
}

test "in any window, the keys can bring the last piece into view, and a click leaves them walking" {
  set_time_limit(120s)
  (width, height) = each((360, 640), (667, 375), (700, 500), (768, 1024), (1000, 700), (1280, 800))
  tab = open_game()
  tab.resize(width, height)
  tab.set_frame_rate(4)
  pick_day(tab, :saturday)
  hold_key(tab, "right", 8s)
  expect tab.count(css(".line")) == 3
  if not is_last_person_in_view(tab) {
    tab.press_in(css(".send-back"), "shift+tab")
    for _ in 0..12 { tab.press("right") }
    expect becomes_true(5s, () => is_last_person_in_view(tab))
  }

  tab.click(css(".roster"))
  before = position_of(tab, "guide")
  hold_key(tab, "left", 500ms)
  expect position_of(tab, "guide").x < before.x - 30.0
}
