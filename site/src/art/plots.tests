import ../rules/errand { full_progress }

fn height(chore: Chore, progress: Int) -> F64 {
  var tallest = 0.0
  for stroke in plot_sketch(chore, progress).strokes {
    for point in stroke.points { tallest = max(tallest, -point.y) }
  }

  tallest
}

test "wheat stands before it's reaped, and lies flat after" {
  expect height(:reap, 0) > 15.0 and height(:reap, full_progress) < 7.0
}

test "a backward mourner kneels at bare ground, then by a body, and leaves someone standing" {
  expect height(:mourn, full_progress - 60) < 3.0
  expect 4.0 < height(:mourn, prelude + 20) < 9.0
  expect height(:mourn, 0) > 18.0
}

test "a backward crow finds three empty holes, and leaves three seeds" {
  expect plot_sketch(:peck, full_progress).strokes.count(stroke => stroke.is_solid) == 0
  expect plot_sketch(:peck, 0).strokes.count(stroke => stroke.is_solid) == 3
}

test "every chore makes a difference that can be seen" {
  for chore in Chore.all {
    expect plot_sketch(chore, 0) != plot_sketch(chore, full_progress)
  }
}
