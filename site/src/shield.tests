import test_tabs { BoundingBox, BrowserTab, css, wait }
import ./page_helpers { clock, line_of_guide, open_game, open_phone, position_of, win }
import ./vector { Vector }

with test_tabs

const dismiss = "Hide this and study the map"

type Hand = mouse | finger

// A click is reported in whole pixels.
fn middle(box: BoundingBox) -> Vector {
  Vector { x: (box.x + box.width / 2.0).round(), y: (box.y + box.height / 2.0).round() }
}

fn middle_of(tab: BrowserTab, target: Str) -> Vector { middle(tab.bounding_box(target)) }

// Presses a pixel of the window, whatever is there, and lets go.
fn press(tab: BrowserTab, hand: Hand, spot: Vector, held_for: Duration = 0s) {
  layer = css(if tab.count(css("dialog")) == 0 { "main" } else { "dialog" })
  box = tab.bounding_box(layer)
  (x, y) = (spot.x - box.x, spot.y - box.y)
  if hand == :mouse {
    tab.point_at(layer, x, y)
    tab.pointer_down()
    wait(held_for)
    tab.pointer_up()
  } else {
    tab.finger_down(layer, x, y)
    wait(held_for)
    tab.finger_up()
  }
}

// Returns the spot that it pressed, two seconds later.
fn press_twice(tab: BrowserTab, hand: Hand, button: Str) -> Vector {
  spot = middle_of(tab, button)
  press(tab, hand, spot)
  wait(150ms)
  press(tab, hand, spot)
  wait(2s)
  spot
}

test "a double click or tap shows the demonstration, or hides the briefing and leaves the clock" {
  set_time_limit(120s)
  hand = each(Hand.all)
  tab = if hand == :mouse { open_game() } else { open_phone() }
  tab.set_frame_rate(10)
  _ = press_twice(tab, hand, "Show me how")
  expect tab.count(css(".banner")) == 1 and position_of(tab, "guide").x > 300.0

  tab.press("r")
  spot = press_twice(tab, hand, dismiss)
  expect tab.count(css(".briefing")) == 0 and clock(tab) == "1:00"
  press(tab, hand, spot)
  wait(1500ms)
  expect clock(tab) == "0:59"
}

test "a double click on the way to another day shows its briefing, and the clock waits" {
  set_time_limit(120s)
  tab = open_game()
  win(tab, :day(:monday))
  _ = press_twice(tab, :mouse, "On to Tuesday")
  expect tab.is_visible("Tuesday: 7 tourists") and clock(tab) == "1:15"
  tab.click("Tuesday: pick a day")
  _ = press_twice(tab, :mouse, "Play Saturday")
  expect tab.is_visible("Saturday: 12 tourists") and clock(tab) == "2:00"
}

test "a press elsewhere sets off at once, and a double click sends or undoes twice" {
  set_time_limit(120s)
  tab = open_game()
  tab.set_frame_rate(10)
  tab.click(dismiss)
  tab.point_at(css(".map"), 300.0, 300.0)
  tab.pointer_down()
  wait(400ms)
  tab.pointer_up()
  expect position_of(tab, "guide").x > 240.0

  tab.press("r")
  tab.double_click("Send Otto to the back")
  expect line_of_guide(tab) == ["You", "Priya", "Mabel", "Walt", "Otto", "Kofi"]
  tab.double_click("Undo")
  expect line_of_guide(tab) == ["You", "Otto", "Kofi", "Priya", "Mabel", "Walt"]
}

type Card = briefing | week | lost | won

fn open_at(card: Card) -> BrowserTab {
  tab = open_game()
  tab.set_frame_rate(4)
  match card {
    :briefing => {}
    :week => {
      tab.click("Monday: pick a day")
      tab.type("Tour number", "10")
    }
    :lost => {
      tab.press("up")
      wait(65s)
    }
    :won => win(tab, :day(:monday))
  }

  tab
}

// The buttons are found on the page, so this also covers one that's added later.
test "on any button that leads to a tour, a double click does just what one click does" {
  set_time_limit(120s)
  card = each(Card.all)
  tab = open_at(card)
  buttons = css(if card == :briefing { ".briefing button" } else { "dialog button" })
  var spots = List<Vector>()
  for i, name in tab.texts(buttons) {
    if name is not "Close" | "All days" { spots.push(middle(tab.bounding_boxes(buttons)[i])) }
  }

  spot = each(spots)
  press(tab, :mouse, spot)
  after_one = tab.screen()
  press(tab, :mouse, spot)
  expect tab.screen() == after_one
}

// Whether the player's own tour has begun.
fn has_set_off(tab: BrowserTab) -> Bool { tab.is_enabled("Pause") }

test "a double press is one within half a second and 30 pixels, however long it's then held" {
  set_time_limit(120s)
  (hand, is_crowded) = each((Hand.mouse, false), (Hand.finger, false), (Hand.finger, true))
  tab = open_game()
  tab.set_frame_rate(4)
  if is_crowded { tab.finger_down(css(".map"), 220.0, 300.0, finger: 2) }
  for (delay, x, y, counts) in [
    (490ms, 0.0, 0.0, false), (510ms, 0.0, 0.0, true), (0s, -29.0, 0.0, false),
    (0s, -31.0, 0.0, true), (0s, 20.0, 20.0, false), (0s, 23.0, 23.0, true),
  ] {
    tab.press("r")
    spot = middle_of(tab, dismiss)
    press(tab, hand, spot)
    wait(delay)
    press(tab, hand, spot + Vector { x, y }, held_for: 1s)
    expect (delay, x, y, has_set_off(tab)) == (delay, x, y, counts)
  }
}

test "a key is no part of a double press, whether it comes first or second" {
  tab = open_game()
  tab.set_frame_rate(4)
  spot = middle_of(tab, dismiss)
  tab.press_in(dismiss, "enter")
  press(tab, :mouse, spot)
  expect has_set_off(tab)

  tab.press("r")
  press(tab, :mouse, spot)
  tab.press("up")
  expect has_set_off(tab)
}

test "the second half of a double tap doesn't work a button that the dialog was hiding" {
  set_time_limit(120s)
  tab = open_phone()
  tab.resize(568, 320)
  tab.set_frame_rate(4)
  spot = middle_of(tab, css(".send-back"))
  tab.tap("Monday: pick a day")
  press(tab, :finger, spot)
  expect tab.count(css("dialog")) == 0
  after_one = tab.screen()
  wait(300ms)
  press(tab, :finger, spot, held_for: 300ms)
  expect tab.screen() == after_one
  press(tab, :finger, spot)
  expect has_set_off(tab)
}
