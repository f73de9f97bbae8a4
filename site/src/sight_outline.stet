// The patch of ground from which the umbrella can be seen. This is only for drawing, and
// sight.stet decides who really sees it.
import ./district { District }
import ./rect { Rect }
import ./sight
import ./tile
import ./vector { Vector }

const ray_count = 120

pub fn sight_outline(district: District, umbrella: Vector) -> List<Vector> {
  screens = district.plots.filter(plot => {
    plot.terrain.height == :tall
      and plot.area.nearest_to(umbrella).distance_to(umbrella) < sight.range
  })

  List.filled_by(ray_count, ray => {
    // The half step keeps every ray off the axes, where it would divide by zero.
    direction = Vector.at_angle((F64(ray) + 0.5) * 360.0 / F64(ray_count))
    (_, to_edge_of_map) = span_in(tile.bounds, umbrella, direction)
    var reach = min(sight.range, to_edge_of_map)
    for screen in screens {
      reach = min(reach, distance_into(screen.area, umbrella, direction) else reach)
    }

    umbrella + direction * reach
  })
}

fn distance_into(area: Rect, from: Vector, direction: Vector) -> F64? {
  (enters, leaves) = span_in(area, from, direction)
  if enters <= leaves { enters } else { none }
}

// The distances between which a ray is in a rectangle, that is, between both pairs of its sides.
fn span_in(area: Rect, from: Vector, direction: Vector) -> (F64, F64) {
  left = (F64(area.left) - from.x) / direction.x
  right = (F64(area.right) - from.x) / direction.x
  top = (F64(area.top) - from.y) / direction.y
  bottom = (F64(area.bottom) - from.y) / direction.y
  enters = max(max(min(left, right), min(top, bottom)), 0.0)
  leaves = min(max(left, right), max(top, bottom))
  (enters, leaves)
}
