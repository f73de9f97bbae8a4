import test_tabs { css, open_tab, role, wait }
import ./page_helpers { hold, line_of_guide, open_game, text_of }

with test_tabs

test "the week lists each day's size, best time and stars" {
  tab = open_tab("/")
  tab.store(:local, "records", `{"best_by_day":{"monday":140,"wednesday":9999}}`)
  tab.click("Monday: pick a day")
  expect text_of(tab, ".total") == "4 of 18 stars" and tab.count(css(".earned")) == 4
  expect tab.texts(css(".day small")) == [
    "5 tourists, best 14.0 s",
    "7 tourists",
    "8 tourists, best 999.9 s",
    "9 tourists",
    "7 tourists",
    "12 tourists",
  ]
  tab.click("Play Saturday")
  expect text_of(tab, ".following strong") == "12 of 12" and tab.count(css(".figure")) == 13
}

test "the clock stands still while the week is open, and goes on when it's closed" {
  tab = open_tab("/")
  hold(tab, "up", 1500ms)
  tab.click("Monday: pick a day")
  wait(10s)
  tab.click("Close")
  expect tab.texts(role(:timer)) == ["0:59"]
  wait(1s)
  expect tab.texts(role(:timer)) == ["0:58"]
}

test "records that can't be read count as none" {
  tab = open_tab("/")
  tab.store(:local, "records", `{"best_by_day":{"monday":-5}}`)
  tab.reload()
  tab.click("Monday: pick a day")
  expect text_of(tab, ".total") == "0 of 18 stars"
}

test "after the week is closed, Space reorders the line and doesn't open it again" {
  tab = open_game()
  tab.click("Monday: pick a day")
  tab.press("escape")
  tab.press("space")
  expect tab.count(css(".days")) == 0
  expect line_of_guide(tab) == ["You", "Kofi", "Priya", "Mabel", "Walt", "Otto"]
}
