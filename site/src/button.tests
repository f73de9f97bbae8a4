import test_tabs { BrowserTab, becomes_true, css, open_tab, wait }
import ./page_helpers { line_of_guide, open_phone }

with test_tabs

const map = ".map"

// The finger that taps. The others are on the map.
const tapper = 9

table Screen | buttons: Str {
  briefing   | "button"
  pause      | "dialog button"
  help       | "dialog button"
  week       | "dialog button"
  result     | "dialog button"
}

// A finger is put on the guide, where it doesn't move her, and stays down as the screen appears.
fn open_with_finger_down(screen: Screen, browser: Str) -> BrowserTab {
  tab = open_tab("/", browser: browser)
  tab.store(:local, "muted", "true")
  tab.set_frame_rate(4)
  tab.finger_down(css(map), 220.0, 300.0)
  match screen {
    :briefing => tab.press("r")
    :pause => tab.press("p")
    :help => tab.press("?")
    :week => tab.click("Monday: pick a day")
    :result => expect becomes_true(70s, () => tab.is_visible("Try again"))
  }

  tab
}

fn state_of(tab: BrowserTab) -> Text {
  "{tab.screen()} {tab.stored(:local, "muted") else ""} {tab.is_focused(css("main"))}"
}

// The buttons are found on the page, so this also covers one that's added later.
test "with a finger on the map, a tap on any button does just what a click does" {
  set_time_limit(120s)
  screen = each(Screen.all)
  clicked = open_with_finger_down(screen, "mouse")
  box = each(clicked.bounding_boxes(css(screen.buttons)))
  (x, y) = (box.x + box.width / 2.0, box.y + box.height / 2.0)
  clicked.point_at(css("main"), x, y)
  clicked.pointer_down()
  clicked.pointer_up()
  expected = state_of(clicked)
  clicked.close()

  tapped = open_with_finger_down(screen, "finger")
  tapped.finger_down(css("main"), x, y, finger: tapper)
  tapped.finger_up(finger: tapper)
  tapped.finger_up()
  expect state_of(tapped) == expected
}

// What the fingers on the map do during a tap.
type Company = nobody | held | two_held | lands | lifts | brushes | moves

type Stroke = still | wobbles | slides_off | slides_off_and_back | slips_over_the_edge

// `off` is a height above or below the button, for a finger to slide to.
fn touch(tab: BrowserTab, button: Str, off: F64, stroke: Stroke, company: Company) {
  if company is :held | :two_held | :lifts | :moves { tab.finger_down(css(map), 220.0, 400.0) }
  if company == :two_held { tab.finger_down(css(map), 220.0, 490.0, finger: 2) }
  tab.finger_down(button, 4.0, 15.0, finger: tapper)
  if company is :lands | :brushes { tab.finger_down(css(map), 220.0, 400.0) }
  if company is :lifts | :brushes { tab.finger_up() }
  if company == :moves { tab.finger_move(css(map), 100.0, 300.0) }
  match stroke {
    :still => {}
    :wobbles => tab.finger_move(button, 10.0, 18.0, finger: tapper)
    :slides_off | :slides_off_and_back => tab.finger_move(button, 4.0, off, finger: tapper)
    :slips_over_the_edge => tab.finger_move(button, -4.0, 15.0, finger: tapper)
  }

  if stroke == :slides_off_and_back { tab.finger_move(button, 4.0, 15.0, finger: tapper) }
  tab.finger_up(finger: tapper)
  if company is :held | :two_held | :lands | :moves { tab.finger_up() }
  if company == :two_held { tab.finger_up(finger: 2) }
  wait(500ms)
}

// These two buttons would show a second press, where the others would hide it.
test "a finger acts once if it stays on a button, and else not at all, whatever the others do" {
  set_time_limit(120s)
  company = each(Company.all)
  tab = open_phone()
  tab.set_frame_rate(4)
  var line = line_of_guide(tab), is_muted = false
  for stroke in Stroke.all {
    touch(tab, css(".send-back"), -30.0, stroke, company)
    touch(tab, "Mute", 70.0, stroke, company)
    if stroke is :still | :wobbles {
      line.push(line.remove(1))
      is_muted = not is_muted
    }

    expect (stroke, line_of_guide(tab)) == (stroke, line)
    expect (stroke, tab.attribute("Mute", "aria-pressed") else "") == (stroke, "{is_muted}")
  }
}
