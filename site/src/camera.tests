const phone = (390, 800)

fn at(x: F64, y: F64) -> Vector { Vector { x, y } }

test "a large window shows the whole map, and a phone follows the guide up to the edges" {
  expect Camera.following(at(900.0, 100.0), (1280, 800)).view_box() == "0.0 0.0 1200.0 640.0"
  expect Camera.following(at(600.0, 100.0), phone).view_box() == "330.0 0.0 540.0 640.0"
  expect Camera.following(at(1190.0, 100.0), phone).view_box() == "660.0 0.0 540.0 640.0"
  expect Camera.following(at(600.0, 300.0), (800, 390)).view_box() == "0.0 110.0 1200.0 380.0"
}

test "a pixel is found on the map, allowing for the bars beside the picture" {
  camera = Camera.following(at(600.0, 100.0), phone)
  expect camera.point_under(at(0.0, 90.0), at(270.0, 500.0)) == at(330.0, 0.0)
  expect camera.point_under(at(270.0, 410.0), at(270.0, 500.0)) == at(870.0, 640.0)
}

test "only what's off the screen gets a marker, at the nearest edge" {
  camera = Camera.following(at(600.0, 100.0), phone)
  expect camera.marker_for(at(340.0, 300.0)) is none
  expect camera.marker_for(at(1000.0, 300.0)) == at(846.0, 300.0)
}
