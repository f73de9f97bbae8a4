test "par earns three stars, half as long again earns two, and any win earns one" {
  day = Outing.day(:monday)
  times = [day.par() * 10, day.par() * 10 + 1, day.par() * 15, day.par() * 15 + 1]
  expect times.map(time => stars_for(day, time)) == [3, 2, 2, 1]
  expect Records {}.stars(day) == 0
}

test "only a faster time replaces a day's best, and other days keep theirs" {
  var records = Records {}
  expect records.enter(:day(:monday), 300) and records.enter(:day(:wednesday), 500)
  expect not records.enter(:day(:monday), 300) and not records.enter(:day(:monday), 301)
  expect records.enter(:day(:monday), 299)
  expect records.best(:day(:monday)) == 299 and records.best(:day(:wednesday)) == 500
  expect records.first_to_win() == :day(:tuesday)
}

test "once every day is won, it's the lowest Sunday tour not yet won, or else the first" {
  var records = Records {}
  for day in Day.all { _ = records.enter(:day(day), 300) }
  expect records.first_to_win() == :sunday(1)
  for number in [1, 3] { _ = records.enter(:sunday(number), 300) }
  expect records.first_to_win() == :sunday(2)
  for number in 1..999 { _ = records.enter(:sunday(number), 300) }
  expect records.first_to_win() == :sunday(999)
  _ = records.enter(:sunday(999), 300)
  expect records.first_to_win() == :sunday(1)
}

test "Saturday leads on to the lowest tour not yet won, and a tour to the next, won or not" {
  var records = Records {}
  for number in [1, 3] { _ = records.enter(:sunday(number), 300) }
  expect records.first_to_win() == :day(:monday)
  expect records.next_after(:day(:friday)) == :day(:saturday)
  expect records.next_after(:day(:saturday)) == :sunday(2)
  expect records.next_after(:sunday(2)) == :sunday(3)
  expect records.next_after(:sunday(999)) is none
}

test "where three stars take 37 s, two take 55 s, and the bus leaves after 74" {
  var number = 1
  while sundays.par_of(number) != 37 { number += 1 }
  outing = Outing.sunday(number)
  expect [370, 371, 550, 551].map(time => stars_for(outing, time)) == [3, 2, 2, 1]
  expect outing.tour().seconds_left() == 74.0
}

expect format_time(tenths_of(19.96)) == "20.0 s"
