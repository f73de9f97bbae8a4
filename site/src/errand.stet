// Where a tourist goes once there's nobody in front to follow.
import ./district { District }
import ./interest { Interest }
import ./routes { Crossing, Route, find_route }
import ./vector { Vector }

// A shop, and the doors that are still to be passed on the way there.
pub data Errand { shop: Int, crossings: List<Crossing> }

pub spec fn sells(district: District, shop: Int, interest: Interest) -> Bool {
  0 <= shop < district.shops.size and district.shops[shop].interest == interest
}

// The rule for `choose_errand`, as the claims state it. How far a shop is goes by `find_route`,
// which is only tested.
pub spec fn is_right_errand(
  district: District,
  errand: Errand,
  from: Vector,
  interest: Interest,
  tried: [Int],
) -> Bool {
  opaque

  claim if result { sells(district, errand.shop, interest) }

  (shop, shops) = (errand.shop, district.shops)
  has_tried_all = every other in 0..shops.size {
    tried.has(other) or shops[other].interest != interest
  }

  sells(district, shop, interest)
    and errand.crossings == route_to(district, from, shop).crossings
    and (has_tried_all or not tried.has(shop))
    and every other in 0..shops.size {
      shops[other].interest != interest
        or if has_tried_all {
          is_as_near(district, district.stop.center(), shop, other)
        } else {
          tried.has(other) or is_as_near(district, from, shop, other)
        }
    }
}

spec fn is_as_near(district: District, from: Vector, shop: Int, other: Int) -> Bool {
  0 <= shop < district.shops.size
    and 0 <= other < district.shops.size
    and route_to(district, from, shop).steps <= route_to(district, from, other).steps
}

// Picks the nearest shop of this interest that hasn't been tried. When they all have, it picks the
// one that's nearest to the bus, so that nobody turns back at the same door forever.
pub fn choose_errand(district: District, from: Vector, interest: Interest, tried: [Int]) -> Errand {
  claim is_right_errand(district, result, from, interest, tried)

  var suitable = List<Int>()
  for index, shop in district.shops {
    invariant every other: Int {
      suitable.has(other) == (other < index and sells(district, other, interest))
    }

    if shop.interest == interest { suitable.push(index) }
  }

  untried = suitable.filter(shop => not tried.has(shop))
  shop = if untried.is_empty() {
    nearest_shop(district, district.stop.center(), suitable)
  } else {
    nearest_shop(district, from, untried)
  }

  Errand { shop, crossings: route_to(district, from, shop).crossings }
}

fn nearest_shop(district: District, from: Vector, shops: [Int]) -> Int {
  claim shops.has(result) and every other in shops { is_as_near(district, from, result, other) }

  nearest = shops.min_by(shop => route_to(district, from, shop).steps)
  nearest else panic("the district has no shop for one of its tourists")
}

fn route_to(district: District, from: Vector, shop: Int) -> Route {
  find_route(district, from, district.shops[shop].front())
}
