// How far a piece moves into this frame, in millimeters.
fn step_length(film: Film, piece: Int, at: Int) -> F64 {
  (
    film.frames[at].layout.spots[piece].in_mm() - film.frames[at - 1].layout.spots[piece].in_mm()
  ).length()
}

test "every piece slides at the speed that the player is told, and never sticks" {
  speed = each(1, 4, 7, 10)
  film = Film(speed, each(1, 2, 3))
  for piece in 0..piece_count {
    // These frames run from the first second to the eighth.
    steps = List.filled_by(875, i => step_length(film, piece, 126 + i))
    measured = steps.sum() / 10.0 / 7.0
    expect measured.is_near(F64(4 * speed), 0.05 * F64(4 * speed))
    expect steps.all(step => step > 0.0)
  }
}

test "in any swirl, the pieces average the speed that the player is told" (
  speed: Speed,
  seed: Int,
) {
  set_time_limit(120s)
  film = Film(speed, seed)
  steps = List.filled_by(875 * piece_count, i => step_length(film, i / 875, 126 + i % 875))
  measured = steps.sum() / F64(piece_count) / 10.0 / 7.0
  expect measured.is_near(F64(4 * speed), 0.02 * F64(4 * speed))
}

test "the first attempt settles within three seconds of the swirl's end" (speed: Speed, seed: Int) {
  set_time_limit(120s)
  film = attempt(speed, random.new(seed)) else panic("the pieces were stuck")
  expect 9200 <= film.duration_ms() <= 11_000
}

test "pieces bump together and slide beneath napkins" {
  film = Film(each(1, 5, 10), each(1, 2, 3))
  expect film.frames.any(frame => frame.bump > 0.5)
  expect film.frames.any(frame => {
    frame.napkins.any(napkin => frame.layout.spots.any(spot => napkin.hides(spot)))
  })
}

test "the pieces roam the whole tray, and don't collect at its rim" {
  film = Film(each(3, 10), each(1, 2, 3))

  // Half of the room that they have is within 129 mm of the middle.
  inside = film.frames.sum(frame => frame.layout.spots.count(spot => spot.in_mm().length() < 129.0))
  expect 35 <= 100 * inside / (piece_count * film.frames.size) <= 70
}

test "a frame isn't clear while a napkin is near a piece" {
  var frame = copy Film(1, 1).last_frame()
  expect frame.is_clear()
  frame.napkins[1].middle = frame.layout.spots[15]
  expect not frame.is_clear()
}

test "a seed repeats its film, and another seed doesn't" {
  expect Film(5, 1).last_frame().layout == Film(5, 1).last_frame().layout
  expect Film(5, 1).last_frame().layout != Film(5, 2).last_frame().layout
}

test "a film holds still outside its own time" {
  film = Film(5, 1)
  expect film.frame_at(-100).layout == film.frames[0].layout
  expect film.frame_at(807).layout == film.frames[100].layout
  expect film.frame_at(99_000).layout == film.last_frame().layout
}

test "the most crowded trays that are known settle in time too" {
  (speed, seed) = each((6, 2625), (7, 3696), (9, 5228), (7, 7216))
  film = attempt(speed, random.new(seed)) else panic("the pieces were stuck")
  expect film.duration_ms() <= 11_000
}

// The buttons for picking are laid over a level tray.
test "the tray tilts while it swirls, and is level at the start and the stop" {
  film = Film(each(1, 10), each(1, 2, 3))
  expect film.frames[0].tilt.length() == 0.0 and film.last_frame().tilt.length() == 0.0
  expect film.frame_at(4000).tilt.length() > 0.9
  expect film.frame_at(4000).tilt.dot(film.frame_at(5300).tilt) < -0.9
}
