import test_tabs { BrowserTab, css, role, wait }
import ./page_helpers { line_of_guide, open_game, open_phone, position_of, win }
import ./vector { Vector }

with test_tabs

const dismiss = "Hide this and study the map"

type Hand = mouse | finger

fn middle_of(tab: BrowserTab, target: Str) -> Vector {
  box = tab.bounding_box(target)
  Vector { x: box.x + box.width / 2.0, y: box.y + box.height / 2.0 }
}

// Presses a pixel of the window, whatever is there, and lets go.
fn press(tab: BrowserTab, hand: Hand, spot: Vector, held_for: Duration = 0s) {
  layer = css(if tab.count(css("dialog")) == 0 { "main" } else { "dialog" })
  box = tab.bounding_box(layer)
  (x, y) = (spot.x - box.x, spot.y - box.y)
  if hand == :mouse {
    tab.point_at(layer, x, y)
    tab.pointer_down()
    wait(held_for)
    tab.pointer_up()
  } else {
    tab.finger_down(layer, x, y)
    wait(held_for)
    tab.finger_up()
  }
}

// Returns the spot that it pressed, two seconds later.
fn press_twice(tab: BrowserTab, hand: Hand, button: Str) -> Vector {
  spot = middle_of(tab, button)
  press(tab, hand, spot)
  wait(150ms)
  press(tab, hand, spot)
  wait(2s)
  spot
}

fn clock(tab: BrowserTab) -> Text { tab.texts(role(:timer)).join(" ") }

test "a double click or tap shows the demonstration, or hides the briefing and leaves the clock" {
  set_time_limit(120s)
  hand = each(Hand.all)
  tab = if hand == :mouse { open_game() } else { open_phone() }
  tab.set_frame_rate(10)
  _ = press_twice(tab, hand, "Show me how")
  expect tab.count(css(".banner")) == 1 and position_of(tab, "guide").x > 300.0

  tab.press("r")
  spot = press_twice(tab, hand, dismiss)
  expect tab.count(css(".briefing")) == 0 and clock(tab) == "1:00"
  press(tab, hand, spot)
  wait(1500ms)
  expect clock(tab) == "0:59"
}

test "a double click on the way to another day shows its briefing, and the clock waits" {
  set_time_limit(120s)
  tab = open_game()
  win(tab, :day(:monday))
  _ = press_twice(tab, :mouse, "On to Tuesday")
  expect tab.is_visible("Tuesday: 7 tourists") and clock(tab) == "1:15"
  tab.click("Tuesday: pick a day")
  _ = press_twice(tab, :mouse, "Play Saturday")
  expect tab.is_visible("Saturday: 12 tourists") and clock(tab) == "2:00"
}

test "a press elsewhere sets off at once, and a double click sends or undoes twice" {
  set_time_limit(120s)
  tab = open_game()
  tab.set_frame_rate(10)
  tab.click(dismiss)
  tab.point_at(css(".map"), 300.0, 300.0)
  tab.pointer_down()
  wait(400ms)
  tab.pointer_up()
  expect position_of(tab, "guide").x > 240.0

  tab.press("r")
  tab.double_click("Send Otto to the back")
  expect line_of_guide(tab) == ["You", "Priya", "Mabel", "Walt", "Otto", "Kofi"]
  tab.double_click("Undo")
  expect line_of_guide(tab) == ["You", "Otto", "Kofi", "Priya", "Mabel", "Walt"]
}
