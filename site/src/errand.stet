// Where a tourist goes once there's nobody in front to follow.
import ./district { District }
import ./interest { Interest }
import ./routes { Crossing, Route, find_route, is_at_door }
import ./vector { Vector }

// A shop, and the doors that are still to be passed on the way there.
pub data Errand { shop: Int, crossings: List<Crossing> }

// How far a leader has got. One who is near their shop seems to be there, but is still walking.
pub type Progress = on_the_way | at_door | near_shop | at_shop

// These are distances from the shop's front.
const near_shop_within = 45.0
const at_shop_within = 19.0

// Where the leader walks next: to the mouth of a door, or after the last one to the shop.
pub fn Errand.next_stop(self, district: District) -> Vector {
  if @crossings.first() is some(next) { return next.entrance(district) }
  district.shops[@shop].front()
}

pub fn Errand.progress(self, district: District, position: Vector) -> Progress {
  if @crossings.first() is some(next) {
    return if is_at_door(district, next, position) { :at_door } else { :on_the_way }
  }

  distance = position.distance_to(district.shops[@shop].front())
  if distance <= at_shop_within { return :at_shop }
  if distance < near_shop_within { :near_shop } else { :on_the_way }
}

pub spec fn sells(district: District, shop: Int, interest: Interest) -> Bool {
  0 <= shop < district.shops.size and district.shops[shop].interest == interest
}

// The rule for `choose_errand`, as the claims state it. How far a shop is goes by `find_route`,
// which is only tested.
pub spec fn is_right_errand(
  district: District,
  errand: Errand,
  from: Vector,
  interest: Interest,
  tried: [Int],
) -> Bool {
  opaque

  claim if result { sells(district, errand.shop, interest) }

  (shop, shops) = (errand.shop, district.shops)
  has_tried_all = every other in 0..shops.size {
    tried.has(other) or shops[other].interest != interest
  }

  sells(district, shop, interest)
    and errand.crossings == route_to(district, from, shop).crossings
    and (has_tried_all or not tried.has(shop))
    and every other in 0..shops.size {
      shops[other].interest != interest
        or if has_tried_all {
          is_as_near(district, district.stop.center(), shop, other)
        } else {
          tried.has(other) or is_as_near(district, from, shop, other)
        }
    }
}

spec fn is_as_near(district: District, from: Vector, shop: Int, other: Int) -> Bool {
  0 <= shop < district.shops.size
    and 0 <= other < district.shops.size
    and route_to(district, from, shop).steps <= route_to(district, from, other).steps
}

// Picks the nearest shop of this interest that hasn't been tried. When they all have, it picks the
// one that's nearest to the bus, so that nobody turns back at the same door forever.
pub fn choose_errand(district: District, from: Vector, interest: Interest, tried: [Int]) -> Errand {
  claim is_right_errand(district, result, from, interest, tried)

  var suitable = List<Int>()
  for index, shop in district.shops {
    invariant every other: Int {
      suitable.has(other) == (other < index and sells(district, other, interest))
    }

    if shop.interest == interest { suitable.push(index) }
  }

  untried = suitable.filter(shop => not tried.has(shop))
  shop = if untried.is_empty() {
    nearest_shop(district, district.stop.center(), suitable)
  } else {
    nearest_shop(district, from, untried)
  }

  Errand { shop, crossings: route_to(district, from, shop).crossings }
}

fn nearest_shop(district: District, from: Vector, shops: [Int]) -> Int {
  claim shops.has(result) and every other in shops { is_as_near(district, from, result, other) }

  nearest = shops.min_by(shop => route_to(district, from, shop).steps)
  nearest else panic("the district has no shop for one of its tourists")
}

fn route_to(district: District, from: Vector, shop: Int) -> Route {
  find_route(district, from, district.shops[shop].front())
}
