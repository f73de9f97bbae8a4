import test_tabs { BoundingBox, BrowserTab, becomes_true, css, role, wait }
import ./days { Day }
import ./page_helpers {
  clock, hold_key, line_of_guide, open_game, open_phone, open_week, outlast_shield, overlap,
  pick_day, pick_tour,
}

with test_tabs

test "the briefing gives the day's size and par, and goes at the first move" {
  tab = open_game()
  expect tab.is_visible("Monday: 5 tourists") and tab.is_visible("Three stars in 16 s")
  hold_key(tab, "up", 100ms)
  expect tab.count(css(".briefing")) == 0
}

test "the briefing can be hidden without starting the clock, and the next day has its own" {
  tab = open_game()
  tab.click("Hide this and study the map")
  wait(2s)
  expect tab.count(css(".briefing")) == 0 and clock(tab) == "1:00"
  pick_day(tab, :tuesday)
  expect tab.is_visible("Tuesday: 7 tourists")
}

test "a hidden briefing comes back on starting over, and on picking the same day" {
  tab = open_game()
  tab.click("Hide this and study the map")
  tab.press("r")
  expect tab.is_visible("Show me how") and clock(tab) == "1:00"
  outlast_shield()
  tab.click("Hide this and study the map")
  expect not tab.is_visible("Show me how")
  pick_day(tab, :monday)
  expect tab.is_visible("Show me how") and tab.is_visible("Monday: 5 tourists")
}

type Doing = hide_briefing | walk | send_back | watch | look_at_week
type Restart = by_key | by_button | by_picking

fn try_doing(tab: BrowserTab, doing: Doing) {
  has_briefing = tab.count(css(".briefing")) == 1
  match doing {
    :hide_briefing => if has_briefing { tab.click("Hide this and study the map") }
    :walk => hold_key(tab, "down", 500ms)
    :send_back => tab.press("space")
    :watch => if has_briefing { tab.click("Show me how") }
    :look_at_week => {
      open_week(tab)
      tab.click("Close")
      expect (tab.count(css(".briefing")) == 1) == has_briefing
    }
  }

  outlast_shield()
}

test "whatever went before, a day that's begun again looks as it did at first" {
  set_time_limit(120s)
  day = each(Day.monday, Day.saturday)
  tab = open_game()
  tab.set_frame_rate(4)
  pick_day(tab, day)
  at_first = tab.screen()
  expect tab.is_visible("Show me how")
  (first, restart) = (each(Doing.all), each(Restart.all))
  for second in Doing.all {
    try_doing(tab, first)
    try_doing(tab, second)
    match restart {
      :by_key => tab.press("r")
      :by_button => tab.click("Start the day over")
      :by_picking => pick_day(tab, day)
    }

    expect tab.screen() == at_first
  }
}

test "wherever a Sunday tour starts, its briefing is clear of the guide" {
  set_time_limit(120s)
  (width, height) = each((1280, 800), (390, 800), (800, 390))
  tab = open_game()
  tab.resize(width, height)
  for number in [1, 2, 3, 4, 10, 999] {
    pick_tour(tab, number)
    expect tab.count(css(".briefing")) == 1 and not overlap(tab, ".briefing", "[data-name=guide]")
  }
}

fn bottom(box: BoundingBox) -> F64 { box.y + box.height }

fn encloses(outer: BoundingBox, inner: BoundingBox) -> Bool {
  outer.x <= inner.x
    and outer.y <= inner.y
    and inner.x + inner.width <= outer.x + outer.width
    and bottom(inner) <= bottom(outer)
}

fn expect_card_to_fit(tab: BrowserTab, width: Int, height: Int) {
  card = tab.bounding_box(css(".briefing"))
  screen = BoundingBox { x: 0.0, y: 0.0, width: F64(width), height: F64(height) }
  is_clear = not overlap(tab, ".briefing", "[role=timer], button:not(.briefing *)")
  is_whole = tab.bounding_boxes(css(".briefing button")).all(button => encloses(card, button))
  expect (width, height, is_clear, is_whole, encloses(screen, card))
    == (width, height, true, true, true)
}

// The last of the words is the yellow prompt.
fn shows_last_words(tab: BrowserTab) -> Bool {
  bottom(tab.bounding_box(css(".prompt"))) <= tab.bounding_box(css(".briefing footer")).y
}

// The browser only notices whether the words scroll as it paints, and a picture makes it do that.
fn paint(tab: BrowserTab) { tab.screenshot("briefing") }

// Taps just inside the card's edge, wherever a button is right beyond it.
fn tap_card_by_buttons(tab: BrowserTab) {
  card = tab.bounding_box(css(".briefing"))
  (line, muting) = (line_of_guide(tab), tab.attribute("Mute", "aria-pressed"))
  for (button, y) in [("Mute", card.y + 2.0), (css(".send-back"), bottom(card) - 2.0)] {
    box = tab.bounding_box(button)
    x = box.x + box.width / 2.0
    if x < card.x or x > card.x + card.width { continue }
    tab.finger_down(css("main"), x, y)
    tab.finger_up()
    expect line_of_guide(tab) == line and tab.attribute("Mute", "aria-pressed") == muting
    tab.press("r")
  }
}

test "on a short screen the card hides no button, its words can be read, and its buttons work" {
  set_time_limit(120s)
  (width, height) = each((740, 280), (568, 270), (320, 256))
  tab = open_phone()
  tab.resize(width, height)
  tab.set_frame_rate(4)
  for is_sunday in [false, true] {
    if is_sunday { pick_tour(tab, 10) }
    expect_card_to_fit(tab, width, height)
    expect encloses(tab.bounding_box(css(".briefing")), tab.bounding_box(css(".briefing h2")))
    paint(tab)
    (card, footer) = (tab.bounding_box(css(".briefing")), tab.bounding_box(css(".briefing footer")))
    tab.finger_down(css("main"), card.x + 40.0, footer.y - 15.0)
    tab.finger_move(css("main"), card.x + 40.0, 5.0)
    tab.finger_up()
    expect shows_last_words(tab) and not tab.overflows_horizontally(css(".briefing"))

    tap_card_by_buttons(tab)
    tab.tap("Hide this and study the map")
    expect tab.count(css(".briefing")) == 0
    tab.press("r")
    outlast_shield()
    tab.tap("Show me how")
    expect tab.count(css(".banner")) == 1
    outlast_shield()
  }
}

// These have a size on each side of every change of layout, and the smallest that the game is for.
const widths = [320, 399, 400, 499, 500, 699, 700, 1100]
const heights = [256, 319, 320, 360, 420, 499, 500, 570]

// The card's place goes by the corner that the guide starts in. These three start in different
// ones.
test "on any screen, the card is whole, and clear of the clock and every other button" {
  set_time_limit(120s)
  (is_phone, sunday) = (each(false, true), each(none, some(1), some(10)))
  tab = if is_phone { open_phone() } else { open_game() }
  if sunday is some(number) { pick_tour(tab, number) }
  for width in widths {
    for height in heights {
      tab.resize(width, height)
      expect_card_to_fit(tab, width, height)
    }
  }
}

test "on any screen, a tap on the card's edge doesn't work the button that's next to it" {
  set_time_limit(120s)
  tab = open_phone()
  width = each(360, 740)
  for height in heights {
    tab.resize(width, height)
    tap_card_by_buttons(tab)
  }
}

test "words that don't fit scroll by the wheel or the keys, and those that do let a press through" {
  set_time_limit(120s)
  tab = open_game()
  tab.resize(568, 256)
  paint(tab)
  expect not shows_last_words(tab)
  tab.scroll_by(css(".briefing h2"), 0.0, 200.0)
  expect shows_last_words(tab)
  tab.focus("Hide this and study the map")
  tab.press("tab")
  tab.press("up")
  expect becomes_true(2s, () => not shows_last_words(tab)) and tab.is_disabled("Pause")

  tab.resize(1280, 800)
  paint(tab)
  story = tab.bounding_box(css(".story"))
  tab.point_at(css("main"), story.x + 20.0, story.y + 20.0)
  tab.pointer_down()
  expect tab.count(css(".briefing")) == 0 and tab.is_enabled("Pause")
}
