import test_tabs { BrowserTab, css, open_blank_tab, open_tab, wait }
import ./vector { Vector }

// A sound would move the test to Chromium, which is slower, so this opens the game muted.
pub fn open_game() -> BrowserTab {
  tab = open_tab("/")
  tab.store(:local, "muted", "true")
  tab
}

pub fn open_phone() -> BrowserTab {
  tab = open_blank_tab()
  tab.add_touch_screen()
  tab.resize(390, 800)
  tab.visit("/")
  tab
}

pub fn hold(tab: BrowserTab, key: Str, time: Duration) {
  tab.key_down(key)
  wait(time)
  tab.key_up(key)
}

// Where someone is drawn on the map, from a transform of the form "translate(X Y)".
pub fn position_of(tab: BrowserTab, name: Str) -> Vector {
  transform = tab.attribute(css(".figure[data-name={name}]"), "transform") else panic("not drawn")
  numbers = transform.replace("translate(", "").replace(")", "").words().list()
  [x, y] = numbers.filter_map(word => word.to_float()) else panic("the transform has another form")
  Vector { x, y }
}

pub fn text_of(tab: BrowserTab, selector: Str) -> Text { tab.texts(css(selector)).join(" | ") }

// Whether anything that one selector finds is drawn over or under anything that the other does.
pub fn overlap(tab: BrowserTab, one: Str, other: Str) -> Bool {
  others = tab.bounding_boxes(css(other))
  tab.bounding_boxes(css(one)).any(a => others.any(b => {
    a.x < b.x + b.width and b.x < a.x + a.width and a.y < b.y + b.height and b.y < a.y + a.height
  }))
}

pub fn line_of_guide(tab: BrowserTab) -> List<Text> { tab.texts(css(".line:not(.stranded) .name")) }

// Puts Walt at the cut, so that he brings the rest through, and meets him at the cake shop.
pub fn bring_monday_to_the_bus(tab: BrowserTab) {
  tab.press("space")
  hold(tab, "right", 4500ms)
  hold(tab, "up", 1s)
  wait(6500ms)
  hold(tab, "down", 2s)
  hold(tab, "right", 2s)
  hold(tab, "down", 600ms)
}
