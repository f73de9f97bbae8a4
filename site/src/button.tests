import test_tabs { BrowserTab, becomes_true, css, open_tab, wait }
import ./page_helpers { line_of_guide, open_game, open_phone, position_of }

with test_tabs

// The finger that taps. The others are on the map.
const tapper = 9

type Showing = briefing | pause | help | week | result

// A finger is put on the guide, where it doesn't move her, and stays down as the buttons appear.
fn open_with_finger_down(showing: Showing, browser: Str) -> BrowserTab {
  tab = open_tab("/", browser: browser)
  tab.store(:local, "muted", "true")
  tab.set_frame_rate(4)
  tab.finger_down(css(".map"), 220.0, 300.0)
  match showing {
    :briefing => tab.press("r")
    :pause => tab.press("p")
    :help => tab.press("?")
    :week => tab.click("Monday: pick a day")
    :result => expect becomes_true(70s, () => tab.is_visible("Try again"))
  }

  tab
}

fn state_of(tab: BrowserTab) -> Text {
  "{tab.screen()} {tab.stored(:local, "muted") else ""} {tab.is_focused(css("main"))}"
}

// The buttons are found on the page, so this also covers one that's added later.
test "with a finger on the map, a tap on any button does just what a click does" {
  set_time_limit(120s)
  showing = each(Showing.all)
  clicked = open_with_finger_down(showing, "mouse")
  layer = if showing == :briefing { "main" } else { "dialog" }
  corner = clicked.bounding_box(css(layer))
  box = each(clicked.bounding_boxes(css("{layer} button")))
  (x, y) = (box.x + box.width / 2.0 - corner.x, box.y + box.height / 2.0 - corner.y)
  clicked.point_at(css(layer), x, y)
  clicked.pointer_down()
  clicked.pointer_up()
  expected = state_of(clicked)
  clicked.close()

  tapped = open_with_finger_down(showing, "finger")
  tapped.finger_down(css(layer), x, y, finger: tapper)
  tapped.finger_up(finger: tapper)
  tapped.finger_up()
  expect state_of(tapped) == expected
}

// What the fingers on the map do during a tap.
type Company = nobody | held | two_held | lands | lifts | brushes | moves

type Stroke = still | wobbles | slides_off | slides_off_and_back | slips_over_the_edge

// `off` is a height above or below the button, for a finger to slide to.
fn touch(tab: BrowserTab, button: Str, off: F64, stroke: Stroke, company: Company) {
  if company is :held | :two_held | :lifts | :moves { tab.finger_down(css(".map"), 220.0, 400.0) }
  if company == :two_held { tab.finger_down(css(".map"), 220.0, 490.0, finger: 2) }
  tab.finger_down(button, 4.0, 15.0, finger: tapper)
  if company is :lands | :brushes { tab.finger_down(css(".map"), 220.0, 400.0) }
  if company is :lifts | :brushes { tab.finger_up() }
  if company == :moves { tab.finger_move(css(".map"), 100.0, 300.0) }
  match stroke {
    :still => {}
    :wobbles => tab.finger_move(button, 10.0, 18.0, finger: tapper)
    :slides_off | :slides_off_and_back => tab.finger_move(button, 4.0, off, finger: tapper)
    :slips_over_the_edge => tab.finger_move(button, -4.0, 15.0, finger: tapper)
  }

  if stroke == :slides_off_and_back { tab.finger_move(button, 4.0, 15.0, finger: tapper) }
  tab.finger_up(finger: tapper)
  if company is :held | :two_held | :lands | :moves { tab.finger_up() }
  if company == :two_held { tab.finger_up(finger: 2) }
  wait(500ms)
}

// These two buttons would show a second press, where the others would hide it.
test "a finger acts once if it stays on a button, and else not at all, whatever the others do" {
  set_time_limit(120s)
  company = each(Company.all)
  tab = open_phone()
  tab.set_frame_rate(4)
  var line = line_of_guide(tab), is_muted = false
  for stroke in Stroke.all {
    touch(tab, css(".send-back"), -30.0, stroke, company)
    touch(tab, "Mute", 70.0, stroke, company)
    if stroke is :still | :wobbles {
      line.push(line.remove(1))
      is_muted = not is_muted
    }

    expect (stroke, line_of_guide(tab)) == (stroke, line)
    expect (stroke, tab.attribute("Mute", "aria-pressed") else "") == (stroke, "{is_muted}")
  }
}

fn tap_beside(tab: BrowserTab, button: Str) {
  tab.finger_down(button, 15.0, 15.0, finger: tapper)
  tab.finger_up(finger: tapper)
}

test "sending back and muting leave the steering finger in charge, and the other buttons don't" {
  (button, way_back, goes_on) = each(
    ("Send Otto to the back", "", true),
    ("Mute", "", true),
    ("Start the day over", "", false),
    ("Pause", "Carry on", false),
    ("How to play", "Got it", false),
    ("Monday: pick a day", "Close", false),
  )
  tab = open_phone()
  tab.set_frame_rate(10)
  tab.finger_down(css(".map"), 220.0, 490.0)
  wait(200ms)
  tap_beside(tab, button)
  if way_back != "" { tap_beside(tab, way_back) }
  before = position_of(tab, "guide")
  tab.finger_move(css(".map"), 100.0, 350.0)
  wait(500ms)
  expect tab.count(css("dialog")) == 0
  expect (position_of(tab, "guide").x < before.x - 30.0) == goes_on
}

// If it were pressed, this button would end the demonstration.
test "a disabled button ignores a tap beside another finger" {
  tab = open_phone()
  tab.set_frame_rate(10)
  tab.finger_down(css(".map"), 220.0, 300.0)
  tap_beside(tab, "Start the day over")
  tap_beside(tab, "Show me how")
  expect tab.is_disabled(css(".send-back"))
  box = tab.bounding_box(css(".send-back"))
  tab.finger_down(css("main"), box.x + 15.0, box.y + 15.0, finger: tapper)
  tab.finger_up(finger: tapper)
  expect tab.count(css(".banner")) == 1
}

test "a touch that's interrupted presses nothing, and the next tap counts once" {
  tab = open_phone()
  tab.finger_down(css(".map"), 220.0, 300.0)
  tab.finger_down("Mute", 15.0, 15.0, finger: tapper)
  tab.cancel_touch()
  expect tab.attribute("Mute", "aria-pressed") == "false"
  tab.tap("Mute")
  expect tab.attribute("Mute", "aria-pressed") == "true"
}

test "a finger that lands on a day scrolls the week, and doesn't pick it" {
  tab = open_phone()
  tab.resize(390, 420)
  tab.tap("Monday: pick a day")
  top = tab.bounding_box("Play Tuesday").y
  tab.finger_down("Play Tuesday", 60.0, 100.0)
  tab.finger_move("Play Tuesday", 60.0, 30.0)
  tab.finger_up()
  expect tab.bounding_box("Play Tuesday").y < top - 30.0
}

test "a mouse that slides off a button presses nothing, and Enter presses it once" {
  tab = open_game()
  tab.point_at(css(".send-back"), 15.0, 15.0)
  tab.pointer_down()
  tab.point_at(css(".send-back"), 15.0, -60.0)
  tab.pointer_up()
  expect line_of_guide(tab) == ["You", "Otto", "Kofi", "Priya", "Mabel", "Walt"]
  tab.press_in("Send Otto to the back", "enter")
  expect line_of_guide(tab) == ["You", "Kofi", "Priya", "Mabel", "Walt", "Otto"]
}
