// Which part of the map is on the screen. A small window shows only the part around the guide.
import ./tile
import ./vector { Vector }

const map_size = Vector { x: F64(tile.bounds.right), y: F64(tile.bounds.bottom) }

pub data Camera { corner: Vector, size: Vector }

pub fn Camera.following(guide: Vector, window: (Int, Int)) -> Camera {
  (width, height) = window
  size = Vector {
    x: if width < 700 and width < height { 540.0 } else { map_size.x },
    y: if height < 500 and height <= width { 380.0 } else { map_size.y },
  }

  corner = Vector {
    x: (guide.x - size.x / 2.0).clamp(0.0, map_size.x - size.x),
    y: (guide.y - size.y / 2.0).clamp(0.0, map_size.y - size.y),
  }

  Camera { corner, size }
}

pub fn Camera.view_box(self) -> Text {
  [@corner.x, @corner.y, @size.x, @size.y].map(number => number.to_fixed(1)).join(" ")
}

// The point of the map that's under a pixel. The picture is as large as fits its frame, and
// centered.
pub fn Camera.point_under(self, pixel: Vector, frame: Vector) -> Vector {
  scale = min(frame.x / @size.x, frame.y / @size.y)
  @corner + @size / 2.0 + (pixel - frame / 2.0) / scale
}

// Where to put a marker for something that's off the screen, or none if it's in view.
pub fn Camera.marker_for(self, point: Vector) -> Vector? {
  if @nearest_inside(point, 0.0) == point { none } else { @nearest_inside(point, 24.0) }
}

fn Camera.nearest_inside(self, point: Vector, margin: F64) -> Vector {
  Vector {
    x: point.x.clamp(@corner.x + margin, @corner.x + @size.x - margin),
    y: point.y.clamp(@corner.y + margin, @corner.y + @size.y - margin),
  }
}
