import codec
import sha256 { Sha256 }
import ./sundays { par_of, plan_of, tour_of }

// A player's best times are kept by number, so a number must never come to mean another tour.
test "every number gives the district, tourists and times that it always has" {
  set_time_limit(120s)
  var hash = Sha256()
  for number in 1..=999 {
    plan = plan_of(number)
    names = plan.tourists.map(tourist => tourist.name).join(" ")
    shops = plan.early_shops.map(shop => "{shop}").join(" ")
    times = "{par_of(number)} {tour_of(number).time_allowed}"
    hash.add("{plan.map}\n{plan.hotel}\n{names}\n{shops}\n{times}\n")
  }

  expect entries.size == 999
  expect codec.hex(hash.digest())
    == "d6fb9336ffcbd8b90e669b83b7473bc6ce95a09d7dec0a76c2a4363d8d8b440b"
}
