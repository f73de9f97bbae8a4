import ./fixtures { sample_map }

test "someone is at a door only on the side that leads in, and about as far out as its mat" {
  district = District(sample_map)
  (way, hub, outward, sideways) = each(
    (Crossing { door: 0, exit: :east }, (420.0, 220.0), (-1.0, 0.0), (0.0, 1.0)),
    (Crossing { door: 0, exit: :west }, (420.0, 220.0), (1.0, 0.0), (0.0, 1.0)),
    (Crossing { door: 1, exit: :south }, (1020.0, 340.0), (0.0, -1.0), (1.0, 0.0)),
    (Crossing { door: 1, exit: :north }, (1020.0, 340.0), (0.0, 1.0), (1.0, 0.0)),
  )
  for out in [-76.0, 71.0, 91.0, 93.0] {
    for aside in [-49.0, -47.0, 0.0, 47.0, 49.0] {
      position = Vector {
        x: hub.0 + outward.0 * out + sideways.0 * aside,
        y: hub.1 + outward.1 * out + sideways.1 * aside,
      }

      expect is_at_door(district, way, position) == (70.0 < out < 92.0 and aside.abs() < 48.0)
    }
  }
}
