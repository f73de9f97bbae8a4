// Sunday's tours on the page: which one opens, winning and losing one, and what's saved.
import test_tabs { BrowserTab, css, wait }
import ./page_helpers {
  clock, hold_key, open_game, open_phone, pick_day, pick_tour, position_of, text_of, win,
}

with test_tabs

const six_days =
  `"monday":140,"tuesday":300,"wednesday":999,"thursday":240,"friday":281,"saturday":400`

fn open_with(times: Str) -> BrowserTab {
  tab = open_game()
  tab.store(:local, "records", `{"best_by_day":{` + times + "}}")
  tab.reload()
  tab
}

test "with the six days won, the page opens on tour 1, and a win there leads to tour 2" {
  set_time_limit(120s)
  tab = open_with(six_days)
  expect text_of(tab, ".day-picker strong") == "Sunday 1"
  expect text_of(tab, ".briefing h2") == "Tour 1: Early Risers"
  win(tab, :sunday(1))
  expect text_of(tab, ".tour-number") == "Sunday, tour 1"
  expect text_of(tab, ".tally") == "7 of 7 counted at the bus"
  expect text_of(tab, ".verdict").starts_with("That's your best time.")
  (time, saved) = (text_of(tab, ".time"), tab.stored(:local, "records"))
  tenths = time.replace(".", "").replace(" s", "")
  expect saved == `{"best_by_day":{` + six_days + `,"sunday 1":` + tenths + "}}"

  tab.click("Play again")
  win(tab, :sunday(1), idle_seconds: 5)
  expect text_of(tab, ".verdict").starts_with("Your best is {time}.")
  expect tab.stored(:local, "records") == saved
  tab.click("Next tour")
  expect text_of(tab, ".briefing h2") == "Tour 2: Early Risers"
}

test "after wins of tours 1 and 3, the page opens on tour 2, and the six days are as they were" {
  set_time_limit(120s)
  tab = open_with(six_days)
  var stars = 0
  for number in [1, 3] {
    pick_tour(tab, number)
    win(tab, :sunday(number))
    stars += tab.count(css(".earned"))
    tab.reload()
  }

  tab.click("Sunday 2: pick a day")
  expect text_of(tab, ".total") == "14 of 18 stars" and tab.is_focused("Play Sunday")
  expect tab.texts(css(".day small")) == [
    "5 tourists, best 14.0 s",
    "7 tourists, best 30.0 s",
    "8 tourists, best 99.9 s",
    "9 tourists, best 24.0 s",
    "7 tourists, best 28.1 s",
    "12 tourists, best 40.0 s",
    "2 tours won, {stars} stars",
  ]
}

test "with tours 1 and 3 won, Saturday leads on to tour 2, and that to tour 3" {
  set_time_limit(120s)
  tab = open_with(`"sunday 1":300,"sunday 3":300`)
  pick_day(tab, :saturday)
  expect text_of(tab, ".story").starts_with("It's the weekend, and everybody has come.")
  win(tab, :day(:saturday))
  expect tab.count(css(".tour-number")) == 0
  tab.click("On to Sunday")
  expect text_of(tab, ".day-picker strong") == "Sunday 2"
  win(tab, :sunday(2))
  tab.click("Next tour")
  expect text_of(tab, ".day-picker strong") == "Sunday 3"
  tab.click("Sunday 3: pick a day")
  tab.click("Play Sunday")
  expect text_of(tab, ".day-picker strong") == "Sunday 4"
}

test "a win of tour 999 offers no next tour" {
  set_time_limit(120s)
  tab = open_game()
  pick_tour(tab, 999)
  win(tab, :sunday(999))
  expect text_of(tab, ".tally") == "12 of 12 counted at the bus"
  expect tab.texts(css("dialog button")) == ["All days", "Play again"]
    and tab.is_focused("All days")
}

fn description(tab: BrowserTab) -> Text {
  names = tab.texts(css(".name"))[1..]
  places = names.map(name => position_of(tab, name.lower_ascii())).map(it => "{it.x} {it.y}")
  words = text_of(tab, ".map text, .name, .briefing h2, .briefing small, [role=timer]")
  "{words} {places.join(" ")} {tab.count(css(".map g:not(.edge-marker, .edge-marker *)"))}"
}

test "a tour is the same after starting over, after another tour, and on a new phone" {
  set_time_limit(120s)
  tab = open_game()
  tab.set_frame_rate(10)
  pick_tour(tab, 37)
  at_first = description(tab)
  hold_key(tab, "down", 2s)
  expect description(tab) != at_first
  tab.press("r")
  expect description(tab) == at_first
  pick_tour(tab, 38)
  hold_key(tab, "down", 1s)
  pick_tour(tab, 37)
  expect description(tab) == at_first

  phone = open_phone(browser: "phone")
  pick_tour(phone, 37)
  expect description(phone) == at_first
}

test "on tour 10 nobody rejoins a guide who stands still, and trying again puts them all back" {
  set_time_limit(120s)
  tab = open_game()
  tab.set_frame_rate(5)
  pick_tour(tab, 10)
  at_first = tab.screen()
  expect tab.is_visible("Three stars in 27 s") and clock(tab) == "0:54"
  tab.press("space")
  wait(53500ms)
  expect text_of(tab, ".following strong") == "8 of 12" and tab.count(css(".departed")) == 0
  wait(1s)
  expect tab.count(css(".departed")) == 1
  wait(2s)
  expect tab.is_visible("The bus left without you") and tab.is_visible("Sunday, tour 10")
  expect text_of(tab, ".tally") == "0 of 12 counted at the bus"
  expect text_of(tab, ".missing strong") == "Edith, Priya | Luz, Otto"
  expect text_of(tab, ".reason") == "The guide had to be at the stop for anyone to be counted."
  tab.click("Try again")
  expect tab.screen() == at_first
  expect text_of(tab, ".stranded h2") == "At the bookshop | At the bookshop"
}
