test "par earns three stars, half as long again earns two, and any win earns one" {
  day = Day.monday
  times = [day.par * 10, day.par * 10 + 1, day.par * 15, day.par * 15 + 1]
  expect times.map(time => stars_for(day, time)) == [3, 2, 2, 1]
  expect Records {}.stars(day) == 0
}

test "only a faster time replaces a day's best, and other days keep theirs" {
  var records = Records {}
  expect records.enter(:monday, 300) and records.enter(:wednesday, 500)
  expect not records.enter(:monday, 300) and not records.enter(:monday, 301)
  expect records.enter(:monday, 299)
  expect records.best(:monday) == 299 and records.best(:wednesday) == 500
  expect records.first_day_to_win() == :tuesday
}

test "once every day is won, the week starts again" {
  var records = Records {}
  for day in Day.all { _ = records.enter(day, 300) }
  expect records.first_day_to_win() == :monday
}

expect format_time(tenths_of(19.96)) == "20.0 s"
