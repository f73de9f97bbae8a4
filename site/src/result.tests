import test_tabs { becomes_true, css, wait }
import ./page_helpers { bring_monday_to_the_bus, clock, hold_key, open_game, pick_day, text_of }

with test_tabs

test "a win is counted head by head, earns its stars, and leads on to Tuesday" {
  set_time_limit(120s)
  tab = open_game()
  bring_monday_to_the_bus(tab)
  wait(1800ms)
  expect tab.texts(css(".head-number")) == ["1", "2", "3", "4", "5"]
  wait(1s)
  expect tab.is_visible("All aboard!") and text_of(tab, ".tally") == "5 of 5 counted at the bus"

  // The walk takes 16 seconds to get within 30 pixels of the stop, and those take a fifth more.
  expect text_of(tab, ".time") == "16.2 s"
  expect tab.attribute(css(".stars"), "aria-label") == "2 of 3 stars"
    and tab.count(css(".earned")) == 2
  expect text_of(tab, ".verdict") == "That's your best time. Three stars take 16 s."
  tab.click("On to Tuesday")
  expect text_of(tab, ".following strong") == "7 of 7" and tab.count(css(".head-number")) == 0
  expect tab.texts(css(".door-number")) == ["4", "3"]
}

test "a win on Wednesday is saved as Wednesday's, and Monday is still to be won" {
  set_time_limit(120s)
  tab = open_game()
  tab.set_frame_rate(20)
  pick_day(tab, :wednesday)

  // With Otto at the back, both pieces come through the small door and pass her at the canal.
  tab.press("space")
  hold_key(tab, "right", 3200ms)
  hold_key(tab, "up", 1200ms)
  wait(5s)
  hold_key(tab, "down", 850ms)
  hold_key(tab, "right", 2200ms)
  hold_key(tab, "down", 800ms)
  wait(4s)
  expect text_of(tab, ".tally") == "8 of 8 counted at the bus" and tab.count(css(".earned")) == 3
  expect text_of(tab, ".verdict") == "That's your best time."
  time = text_of(tab, ".time")
  tab.reload()
  tab.click("Monday: pick a day")
  expect tab.texts(css(".day small"))[..3]
    == ["5 tourists", "7 tourists", "8 tourists, best {time}"]
}

test "a slower win keeps the earlier best, and a reload opens the next day to be won" {
  set_time_limit(120s)
  tab = open_game()
  tab.store(:local, "records", `{"best_by_day":{"monday":123}}`)
  bring_monday_to_the_bus(tab)
  wait(3s)
  expect text_of(tab, ".verdict") == "Your best is 12.3 s. Three stars take 16 s."
  tab.click("Play again")
  expect tab.is_visible("Monday: 5 tourists")
  tab.reload()
  expect text_of(tab, ".hotel-sign") == "THE METROPOLE"
}

test "arriving without a piece names who is missing, and saves no time" {
  tab = open_game()
  tab.set_frame_rate(10)
  hold_key(tab, "right", 4s)
  hold_key(tab, "down", 800ms)
  hold_key(tab, "right", 2s)
  hold_key(tab, "down", 800ms)
  wait(56s)
  expect tab.is_visible("Somebody's missing")
    and text_of(tab, ".tally") == "3 of 5 counted at the bus"
  expect text_of(tab, ".missing strong") == "Mabel, Walt"
  expect text_of(tab, ".missing small") == "at the shoe shop" and tab.count(css(".reason")) == 0
  expect tab.stored(:local, "records") is none and tab.count(css(".departed")) == 0
  tab.click("Try again")
  expect clock(tab) == "1:00" and text_of(tab, ".following strong") == "5 of 5"
}

test "a guide who dawdles misses the bus, and a key held all along doesn't start the next try" {
  tab = open_game()
  tab.set_frame_rate(5)
  tab.key_down("up")
  wait(49s)
  expect tab.count(css(".urgent")) == 0
  wait(2s)
  expect tab.count(css(".urgent")) == 1
  wait(12s)
  expect tab.is_visible("The bus left without you") and tab.count(css(".departed .bus")) == 1
  expect text_of(tab, ".tally") == "0 of 5 counted at the bus"
    and tab.count(css(".head-number")) == 0
  expect text_of(tab, ".reason") == "The guide had to be at the stop for anyone to be counted."
  tab.press("escape")
  wait(2s)
  expect clock(tab) == "1:00"
}

test "a slow win earns one star, and says what the second takes" {
  set_time_limit(120s)
  tab = open_game()
  tab.set_frame_rate(20)

  // Five presses start the clock, and leave the line as it was.
  for _ in 0..5 { tab.press("space") }
  wait(10s)
  bring_monday_to_the_bus(tab)
  wait(3s)
  expect tab.count(css(".earned")) == 1
  expect text_of(tab, ".verdict") == "That's your best time. Two stars take 24 s."
}

test "starting over during the head count calls it off, and the win is still saved" {
  set_time_limit(120s)
  tab = open_game()
  bring_monday_to_the_bus(tab)
  wait(1s)
  expect 0 < tab.count(css(".head-number")) < 5
  tab.press("r")
  expect tab.is_visible("Monday: 5 tourists") and clock(tab) == "1:00"
  expect not becomes_true(5s, () => tab.count(css(".head-number, dialog")) > 0)
  tab.click("Monday: pick a day")
  expect tab.texts(css(".day small"))[0] == "5 tourists, best 16.2 s"
}

test "Escape after a win goes back to the same day's briefing, and the clock waits" {
  set_time_limit(120s)
  tab = open_game()
  bring_monday_to_the_bus(tab)
  expect becomes_true(5s, () => tab.is_visible("All aboard!"))
  tab.press("escape")
  wait(2s)
  expect tab.is_visible("Monday: 5 tourists") and clock(tab) == "1:00"
}
