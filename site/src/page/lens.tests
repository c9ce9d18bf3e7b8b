import shading { vec2 }

test "zooming keeps the same leaf under the pointer" {
  var lens = Lens(vec2(800, 500), vec2(1600, 1000))
  expect lens.place_under(vec2(200, 100)) == vec2(400, 200)

  lens.pull(vec2(200, 100), vec2(200, 100), 2)
  expect lens.place_under(vec2(200, 100)) == vec2(400, 200)
  expect lens.view().size == vec2(800, 500) and lens.point_over(vec2(410, 200)) == vec2(210, 100)
}

test "a window of another shape zooms in to a fifth of what would fill it" {
  var lens = Lens(vec2(400, 500), vec2(1600, 1000))
  lens.pull(vec2(200, 250), vec2(200, 250), 99)
  expect lens.view().size == vec2(160, 200)

  lens.resize(vec2(800, 500))
  expect lens.view().size == vec2(320, 200)
}

type Move = pull(x: i8, y: i8, magnification: u8) | resize(width: u8, height: u8) | zoom_out

fn window_of(width: u8, height: u8) -> Vec2 { vec2(F32(width), F32(height)) * 16 + 1 }

// Along one side of the window, the canopy either fills the view or is all in it and centered.
fn is_framed(start: F32, length: F32, canopy: F32) -> Bool {
  // An F32 has about seven digits, of the largest place that's in a sum.
  slack = max(length, canopy) / 1_000_000
  if length <= canopy {
    start > -slack and start + length < canopy + slack
  } else {
    (start + length / 2 - canopy / 2).abs() < slack
  }
}

test "in any window, right out is the whole canopy, and there's no margin that needn't be" (
  width: u8,
  height: u8,
  moves: List<Move>,
) {
  bounds = each(vec2(1600, 1000), vec2(894.4, 1788.9))
  var window = window_of(width, height), is_right_out = true
  var lens = Lens(window, bounds)
  for move in [Move.pull(0, 0, 50)] + moves {
    match move {
      :pull(x, y, magnification) => {
        lens.pull(window / 2, vec2(F32(x), F32(y)) * 10, F32(magnification) / 50)
        if magnification > 50 { is_right_out = false }
      }
      :resize(across, down) => {
        window = window_of(across, down)
        lens.resize(window)
      }
      :zoom_out => {
        lens.pull(window / 2, window / 2, 0)
        is_right_out = true
      }
    }

    Camera2d { top_left, size } = lens.view()
    expect is_framed(top_left.x, size.x, bounds.x) and is_framed(top_left.y, size.y, bounds.y)
    expect (size.x / size.y / (window.x / window.y) - 1).abs() < 0.00001

    // This is 1 if the canopy just fits, and less if any of it is cut off.
    room = min(size.x / bounds.x, size.y / bounds.y)
    expect room < 1.00001 and (room > 0.99999 or not is_right_out)
  }
}
