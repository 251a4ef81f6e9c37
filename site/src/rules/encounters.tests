import ./helpers { answered, stopped_round }

// The room between two pieces' edges in each frame, in millimeters, worked out the plain way.
fn gaps(film: Film, a: Piece, b: Piece) -> List<F64> {
  film.frames.map(frame => {
    (one, other) = (frame.layout.spots[a], frame.layout.spots[b])
    F64(one.x - other.x).hypot(F64(one.y - other.y)) / 100.0 - 34.0
  })
}

test "a round with a full score has no encounters" {
  expect encounters_in(answered(stopped_round(4, speed: 8), 0)).is_empty()
}

test "each time that a pair comes within 2 cm is one encounter, marked where they're nearest" {
  round = answered(stopped_round(5, speed: each(2, 9), seed: each(1, 2)), 3)
  all = encounters_in(round)
  expect not all.is_empty()
  for diamond in round.pieces_with(:lost) {
    for cube in round.pieces_with(:wrong) {
      room = gaps(round.film, diamond, cube)
      approaches = room.chunks_by(gap => gap <= 20.0).filter(run => run[0] <= 20.0)
      marked = all.filter(it => it.diamond == diamond and it.cube == cube)
      expect marked.size == approaches.size
      for at, it in marked {
        expect it.last - it.first + 1 == approaches[at].size
        expect approaches[at].all(gap => gap >= room[it.nearest] - 1e-9)
        expect F64(it.gap_mm(round.film)).is_near(max(room[it.nearest], 0.0), 0.5)
      }
    }
  }
}

test "some encounters are beneath a napkin, and those are near one" {
  round = answered(stopped_round(6, speed: 8), 6)
  all = encounters_in(round)
  hidden = all.filter(it => it.was_hidden(round.film))
  expect 0 < hidden.size < all.size / 2
  for it in hidden {
    frame = round.film.frames[it.nearest]
    expect frame.napkins.any(napkin => {
      not napkin.is_clear_of(frame.layout.spots[it.diamond])
        or not napkin.is_clear_of(frame.layout.spots[it.cube])
    })
  }
}
