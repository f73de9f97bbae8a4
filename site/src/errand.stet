// Where a tourist goes once there's nobody in front to follow.
import ./district { District }
import ./interest { Interest }
import ./routes { Crossing, find_route }
import ./vector { Vector }

// A shop, and the doors that are still to be passed on the way there.
pub data Errand { shop: Int, crossings: List<Crossing> }

// Picks the nearest shop of this interest that hasn't been tried. When they all have, it picks the
// one that's nearest to the bus, so that nobody turns back at the same door forever.
pub fn choose_errand(district: District, from: Vector, interest: Interest, tried: [Int]) -> Errand {
  claim 0 <= result.shop < district.shops.size
  claim district.shops[result.shop].interest == interest

  var suitable = List<Int>()
  for index, shop in district.shops {
    if shop.interest == interest { suitable.push(index) }
  }

  untried = suitable.filter(shop => not tried.has(shop))
  shop = if untried.is_empty() {
    nearest_shop(district, district.stop.center(), suitable)
  } else {
    nearest_shop(district, from, untried)
  }

  Errand { shop, crossings: find_route(district, from, district.shops[shop].front()).crossings }
}

fn nearest_shop(district: District, from: Vector, shops: [Int]) -> Int {
  nearest = shops.min_by(shop => find_route(district, from, district.shops[shop].front()).steps)
  nearest else panic("the district has no shop for one of its tourists")
}
