import test_tabs { BrowserTab, becomes_true, css, open_tab, role, wait }
import ./days { Day }
import ./page_helpers { open_game, hold, position_of, text_of }
import ./vector { Vector }

with test_tabs

test "the briefing gives the day's size and par, and goes at the first move" {
  tab = open_game()
  expect tab.is_visible("Monday: 5 tourists") and tab.is_visible("Three stars in 16 s")
  hold(tab, "up", 100ms)
  expect tab.count(css(".briefing")) == 0
}

test "a demonstration brings everyone to the bus, earns no record, and hands the day back" {
  set_time_limit(120s)

  // The sound is left on here, so that a real browser plays a whole tour's notes.
  tab = open_tab("/")
  tab.set_frame_rate(10)
  tab.click("Show me how")
  expect becomes_true(20s, () => tab.count(css(".head-number")) == 5)
  wait(1s)
  expect tab.is_visible("Show me how") and tab.stored(:local, "records") is none
  expect tab.texts(role(:timer)) == ["1:00"]
}

test "a demonstration's banner is clear of the bus and its marker, on any day and screen" {
  set_time_limit(120s)
  (width, height) = each((1280, 800), (390, 800), (360, 560), (800, 390))
  tab = open_game()
  tab.resize(width, height)
  tab.set_frame_rate(4)
  for day in Day.all {
    pick(tab, day)
    tab.click("Show me how")
    banner = tab.bounding_box(css(".banner"))
    expect tab.bounding_boxes(css(".bus, .edge-marker")).all(it => banner.y + banner.height < it.y)

    // However the map scrolls, the bus never comes up this far.
    expect banner.y + banner.height < F64(height) / 3.0
  }
}

test "walking during a demonstration starts the player's own go from the beginning" {
  tab = open_game()
  tab.set_frame_rate(20)
  tab.click("Show me how")
  wait(4s)
  expect tab.count(css(".banner")) == 1 and text_of(tab, ".following strong") == "3 of 5"
  hold(tab, "down", 500ms)
  wait(200ms)
  expect tab.count(css(".banner")) == 0 and text_of(tab, ".following strong") == "5 of 5"
  expect position_of(tab, "guide").distance_to(Vector { x: 220.0, y: 375.0 }) < 10.0
  expect tab.texts(role(:timer)) == ["1:00"]
}

test "the briefing can be hidden without starting the clock, and the next day has its own" {
  tab = open_game()
  tab.click("Hide this and study the map")
  wait(2s)
  expect tab.count(css(".briefing")) == 0 and tab.texts(role(:timer)) == ["1:00"]
  tab.click("Monday: pick a day")
  tab.click("Play Tuesday")
  expect tab.is_visible("Tuesday: 7 tourists")
}

test "a hidden briefing comes back on starting over, and on picking the same day" {
  tab = open_game()
  tab.click("Hide this and study the map")
  tab.press("r")
  expect tab.is_visible("Show me how") and tab.texts(role(:timer)) == ["1:00"]
  wait(500ms)
  tab.click("Hide this and study the map")
  expect not tab.is_visible("Show me how")
  tab.click("Monday: pick a day")
  tab.click("Play Monday")
  expect tab.is_visible("Show me how") and tab.is_visible("Monday: 5 tourists")
}

type Doing = hide_briefing | walk | send_back | watch | look_at_week
type Restart = by_key | by_button | by_picking

fn pick(tab: BrowserTab, day: Day) {
  tab.click(css(".day-picker"))
  tab.click("Play {day.title}")
}

fn try_doing(tab: BrowserTab, doing: Doing) {
  has_briefing = tab.count(css(".briefing")) == 1
  match doing {
    :hide_briefing => if has_briefing { tab.click("Hide this and study the map") }
    :walk => hold(tab, "down", 500ms)
    :send_back => tab.press("space")
    :watch => if has_briefing { tab.click("Show me how") }
    :look_at_week => {
      tab.click(css(".day-picker"))
      tab.click("Close")
      expect (tab.count(css(".briefing")) == 1) == has_briefing
    }
  }

  wait(500ms)
}

test "whatever went before, a day that's begun again looks as it did at first" {
  set_time_limit(120s)
  day = each(Day.monday, Day.saturday)
  tab = open_game()
  tab.set_frame_rate(4)
  pick(tab, day)
  at_first = tab.screen()
  expect tab.is_visible("Show me how")
  (first, restart) = (each(Doing.all), each(Restart.all))
  for second in Doing.all {
    try_doing(tab, first)
    try_doing(tab, second)
    match restart {
      :by_key => tab.press("r")
      :by_button => tab.click("Start the day over")
      :by_picking => pick(tab, day)
    }

    expect tab.screen() == at_first
  }
}
