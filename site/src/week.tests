import test_tabs { css, open_tab, role, wait }
import ./page_helpers {
  clock, hold_key, line_of_guide, open_game, open_phone, overlap, pick_tour, position_of, text_of,
}

with test_tabs

test "the week lists each day's size, best time and stars" {
  tab = open_tab("/")
  tab.store(:local, "records", `{"best_by_day":{"monday":140,"wednesday":9999}}`)
  tab.click("Monday: pick a day")
  expect text_of(tab, ".total") == "4 of 18 stars" and tab.count(css(".earned")) == 4
  expect tab.texts(css(".day small")) == [
    "5 tourists, best 14.0 s",
    "7 tourists",
    "8 tourists, best 999.9 s",
    "9 tourists",
    "7 tourists",
    "12 tourists",
    "0 tours won, 0 stars",
  ]
  tab.click("Play Saturday")
  expect text_of(tab, ".following strong") == "12 of 12" and tab.count(css(".figure")) == 13
}

test "the clock stands still while the week is open, and goes on when it's closed" {
  tab = open_tab("/")
  hold_key(tab, "up", 1500ms)
  tab.click("Monday: pick a day")
  wait(10s)
  tab.click("Close")
  expect clock(tab) == "0:59"
  wait(1s)
  expect clock(tab) == "0:58"
}

test "records that can't be read count as none" {
  tab = open_tab("/")
  tab.store(:local, "records", `{"best_by_day":{"monday":-5}}`)
  tab.reload()
  tab.click("Monday: pick a day")
  expect text_of(tab, ".total") == "0 of 18 stars"
}

test "after the week is closed, Space reorders the line and doesn't open it again" {
  tab = open_game()
  tab.click("Monday: pick a day")
  tab.press("escape")
  tab.press("space")
  expect tab.count(css(".days")) == 0
  expect line_of_guide(tab) == ["You", "Kofi", "Priya", "Mabel", "Walt", "Otto"]
}

test "the seventh card opens tour 1, and each tour begins with its early risers listed" {
  tab = open_game()
  tab.click("Monday: pick a day")
  expect tab.count(css(".days .day")) == 7 and text_of(tab, ".total") == "0 of 18 stars"
  tab.click("Play Sunday")
  for (number, following, pieces) in [
    (1, "5 of 7", 1), (3, "5 of 7", 1), (4, "7 of 9", 1), (9, "7 of 9", 1), (10, "8 of 12", 2),
    (999, "8 of 12", 2),
  ] {
    if number != 1 { pick_tour(tab, number) }
    expect text_of(tab, ".briefing h2") == "Tour {number}: Early Risers"
    expect text_of(tab, ".following strong") == following
    (places, names) = (tab.texts(css(".stranded h2")), tab.texts(css(".stranded .name")))
    expect places.size == pieces and names.size == 2 * pieces
    for i, place in places {
      shop = place.strip_prefix("At ") else panic("the piece isn't at a shop")
      expect text_of(tab, ".story").contains("{names[2 * i]} is at {shop} with {names[2 * i + 1]}")
    }
  }
}

test "the field refuses anything but a tour's number, and its keys do nothing to the game" {
  tab = open_game()
  start = position_of(tab, "guide")
  tab.click("Monday: pick a day")
  for typed in ["0", "1000", "-3", "2.5", "wasd rpm", ""] {
    tab.type("Tour number", typed)
    expect not tab.is_visible("Pick a tour from 1 to 999.")
    tab.press("enter")
    expect tab.is_visible("Pick a tour from 1 to 999.")
  }

  for key in ["w", "a", "s", "d", "left", "space", "r", "p", "m", "?"] { hold_key(tab, key, 200ms) }
  expect tab.is_focused("Tour number") and tab.stored(:local, "muted") == "true"
  tab.click("Close")
  wait(2s)
  expect clock(tab) == "1:00" and position_of(tab, "guide") == start

  tab.click("Monday: pick a day")
  tab.type("Tour number", " 042 ")
  tab.press("enter")
  expect text_of(tab, ".day-picker strong") == "Sunday 42" and tab.is_focused(css("main"))
}

test "Sunday's card totals every tour, and opens the first again once they're all won" {
  tab = open_game()
  times =
    List.filled_by(999, i => `"sunday ` + "{i + 1}" + `":` + if i < 9 { "9999" } else { "100" })
  tab.store(:local, "records", `{"best_by_day":{` + times.join(",") + "}}")
  tab.click("Monday: pick a day")
  expect text_of(tab, ".sunday small") == "999 tours won, 2,979 stars"
  expect text_of(tab, ".total") == "0 of 18 stars"
  tab.click("Play Sunday")
  expect text_of(tab, ".day-picker strong") == "Sunday 1"
}

test "on a phone, a finger reaches every card and the field, and the top bar has room for 999" {
  set_time_limit(120s)
  (width, height) = each((390, 800), (320, 568), (800, 390), (568, 320))
  tab = open_phone()
  tab.resize(width, height)
  for day in ["Monday", "Tuesday", "Wednesday", "Thursday", "Friday", "Saturday", "Sunday"] {
    tab.tap(css(".day-picker"))
    tab.tap("Play {day}")
    expect text_of(tab, ".day-picker strong").starts_with(day)
  }

  tab.tap(css(".day-picker"))
  expect not tab.overflows_horizontally(css("dialog"))
  tab.tap("Tour number")
  tab.type("Tour number", "999")
  tab.tap("Open tour")
  expect tab.is_visible("Sunday 999") and tab.is_visible("Tour 999: Early Risers")
  expect not overlap(tab, ".day-picker", ".gauge, .tools") and not overlap(tab, ".gauge", ".tools")
  picker = tab.bounding_box(css(".day-picker"))
  expect tab.bounding_box(role(:timer)).y < picker.y + picker.height
  expect not tab.overflows_horizontally(css(".day-picker"))
  for box in tab.bounding_boxes(css("header button, .gauge strong")) {
    expect 0.0 <= box.x and box.x + box.width <= F64(width)
  }
}
