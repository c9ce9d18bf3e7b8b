import shading { vec2 }

test "zooming keeps the same leaf under the pointer" {
  var lens = Lens(vec2(800, 500), vec2(1600, 1000))
  expect lens.place_under(vec2(200, 100)) == vec2(400, 200)

  lens.pull(vec2(200, 100), vec2(200, 100), 2)
  expect lens.place_under(vec2(200, 100)) == vec2(400, 200)
  expect lens.view().size == vec2(800, 500) and lens.point_over(vec2(410, 200)) == vec2(210, 100)
}

test "no gesture or window shows anything but canopy" (
  pulls: List<(i8, i8, u8)>,
  width: u8,
  height: u8,
) {
  var lens = Lens(vec2(800, 500), vec2(1600, 1000))
  for (x, y, magnification) in pulls {
    lens.pull(vec2(400, 250), vec2(F32(x), F32(y)) * 10, F32(magnification) / 50)
  }

  lens.resize(vec2(F32(width), F32(height)) * 10 + 1)
  (near, far) = (lens.view().top_left, lens.view().top_left + lens.view().size)
  expect near.x > -0.01 and near.y > -0.01 and far.x < 1600.01 and far.y < 1000.01
}
