import test_tabs { BrowserTab, becomes_true, css, open_blank_tab, open_tab, role, wait }
import ./autopilot
import ./compass { Compass }
import ./days { Day }
import ./outing { Outing }
import ./vector { Vector }

// A sound would move the test to Chromium, which is slower, so this opens the game muted.
pub fn open_game() -> BrowserTab {
  tab = open_tab("/")
  tab.store(:local, "muted", "true")
  tab
}

// A phone with another `browser` shares no storage with the test's other tabs.
pub fn open_phone(width: Int = 390, height: Int = 800, browser: Str = "tab") -> BrowserTab {
  tab = open_blank_tab(browser: browser)
  tab.add_touch_screen()
  tab.resize(width, height)
  tab.visit("/")
  tab
}

// Waits until a press on the spot of the latest click would no longer be half of a double click.
pub fn outlast_shield() { wait(500ms) }

pub fn open_week(tab: BrowserTab) { tab.click(css(".day-picker")) }

pub fn pick_day(tab: BrowserTab, day: Day) {
  open_week(tab)
  tab.click("Play {day.title}")
}

pub fn pick_tour(tab: BrowserTab, number: Int) {
  open_week(tab)
  tab.type("Tour number", "{number}")
  tab.click("Open tour")
  outlast_shield()
}

pub fn hold_key(tab: BrowserTab, key: Str, time: Duration) {
  tab.key_down(key)
  wait(time)
  tab.key_up(key)
}

// Where someone is drawn on the map, from a transform of the form "translate(X Y)".
pub fn position_of(tab: BrowserTab, name: Str) -> Vector {
  transform = tab.attribute(css(".figure[data-name={name}]"), "transform") else panic("not drawn")
  numbers = transform.replace("translate(", "").replace(")", "").words().list()
  [x, y] = numbers.filter_map(word => word.to_float()) else panic("the transform has another form")
  Vector { x, y }
}

pub fn text_of(tab: BrowserTab, selector: Str) -> Text { tab.texts(css(selector)).join(" | ") }

// Whether anything that one selector finds is drawn over or under anything that the other does.
pub fn overlap(tab: BrowserTab, one: Str, other: Str) -> Bool {
  others = tab.bounding_boxes(css(other))
  tab.bounding_boxes(css(one)).any(a => others.any(b => {
    a.x < b.x + b.width and b.x < a.x + a.width and a.y < b.y + b.height and b.y < a.y + a.height
  }))
}

pub fn clock(tab: BrowserTab) -> Text { tab.texts(role(:timer)).join(" ") }

pub fn line_of_guide(tab: BrowserTab) -> List<Text> { tab.texts(css(".line:not(.stranded) .name")) }

// The tourists of the guide's line, as in "Otto, Kofi".
pub fn followers(tab: BrowserTab) -> Text { line_of_guide(tab)[1..].join(", ") }

// Puts Walt at the cut, so that he brings the rest through, and meets him at the cake shop.
pub fn bring_monday_to_the_bus(tab: BrowserTab) {
  tab.press("space")
  hold_key(tab, "right", 4500ms)
  hold_key(tab, "up", 1s)
  wait(6500ms)
  hold_key(tab, "down", 2s)
  hold_key(tab, "right", 2s)
  hold_key(tab, "down", 600ms)
}

table key_for(side: Compass) -> Str {
  :east  => "right"
  :north => "up"
  :west  => "left"
  :south => "down"
}

// Plays a tour from its start with the arrow keys, and waits for the result. The autopilot chooses
// them, by watching a copy of the tour that gets the same keys and frames as the page.
pub fn win(tab: BrowserTab, outing: Outing, idle_seconds: Int = 0) {
  tab.set_frame_rate(10)
  var tour = outing.tour(), held = List<Compass>()
  tab.press("up")
  for _ in 0..idle_seconds {
    wait(1s)
    for _ in 0..40 { _ = tour.advance(Vector {}, 0.025) }
  }

  while tour.ending is none {
    while autopilot.wants_to_reorder(tour) {
      _ = tour.send_to_back()
      tab.press("space")
    }

    wanted = autopilot.heading(tour).unit()
    sides = Compass.all.filter(side => wanted.along(side.unit()) > 0.38)
    var heading = Vector {}
    for side in Compass.all {
      if sides.has(side) { heading += side.unit() }
      if sides.has(side) and not held.has(side) { tab.key_down(key_for(side)) }
      if held.has(side) and not sides.has(side) { tab.key_up(key_for(side)) }
    }

    held = sides
    wait(100ms)
    for _ in 0..4 { _ = tour.advance(heading, 0.025) }
  }

  for side in held { tab.key_up(key_for(side)) }
  expect becomes_true(6s, () => tab.is_visible("All aboard!"))
  shown = text_of(tab, ".time").replace(" s", "").to_float() else panic("no time is shown")
  expect shown.is_near(tour.seconds, 0.051)
}
