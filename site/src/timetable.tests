import ./demonstration { demonstrated }
import ./sundays { TourNumber, draft_of }

// Takes the first draft whose demonstration is neither over in a moment nor a slog.
//
//     stet eval site/src/timetable.stet --for 5m --json 'survey(each(1..=999))'
fn survey(number: TourNumber) -> (Int, Int) {
  var draft = 0
  loop {
    if draft_of(number, draft) is some(plan) {
      tour = demonstrated(plan.tour(5.0 * F64(plan.tourists.size)))
      if tour.ending == :all_aboard and tour.seconds >= 20.0 {
        return (draft, (tour.seconds * 1.25).round().to_int_clamped())
      }
    }

    draft += 1
  }
}

test "the survey gives the timetable's entries" {
  number = each(1, 4, 10, 999)
  expect entries.size == 999 and survey(number) == entries[number - 1]
}
