// How far the film may run between two of the screen's frames. The film's own frames are close
// enough that pieces can't trade places, but a slow screen skips a dozen of those at a time. Two
// pieces could then seem to swap, so the film is held back until they can't.
import ./film { Film, frame_ms }
import ./layout { Piece, piece_count, pieces_are_solid }
import ./places { Place, is_within, pieces_glide, place_at }
import ./spot { mm }

// After a longer gap than this, play goes on from where it was, and doesn't jump ahead.
const longest_gap_ms = 100

pub fn without_leap(elapsed_ms: Size) -> u16 { u16(min(elapsed_ms, longest_gap_ms)) }

// Whether, for each piece, the one that's now nearest to where it was is that same piece.
pub spec fn keeps_identities(film: Film, before: Int, now: Int) -> Bool {
  every own: Piece {
    every other: Piece {
      own == other
        or is_nearer(
          place_at(film, before, own),
          place_at(film, now, own),
          place_at(film, now, other),
        )
    }
  }
}

spec fn is_nearer(was: Place, own: Place, other: Place) -> Bool {
  (own.x - was.x) * (own.x - was.x) + (own.y - was.y) * (own.y - was.y)
    < (other.x - was.x) * (other.x - was.x) + (other.y - was.y) * (other.y - was.y)
}

// How many of the elapsed milliseconds to play, from this time in the film.
pub fn followable_ms(film: Film, time: i32, elapsed_ms: u16) -> u16 {
  claim result <= elapsed_ms and keeps_identities(film, time, Int(time) + result)

  // The film is held back no more than it has to be, and never stalls.
  claim every longer in Int(result) + 1..=elapsed_ms {
    not keeps_identities(film, time, Int(time) + longer)
  }

  claim if elapsed_ms > 0 { result > 0 }

  var step = elapsed_ms
  while step > 1 and not can_follow(film, time, Int(time) + step) { step -= 1 }

  proof if step <= 1 { millisecond_is_safe(film, time, Int(time) + step) }
  step
}

fn can_follow(film: Film, before: Int, now: Int) -> Bool {
  claim result == keeps_identities(film, before, now)

  places = List.filled_by(piece_count, piece => place_at(film, now, piece))
  for own in 0..piece_count {
    was = place_at(film, before, own)
    moved = places[own].squared_distance_to(was)
    for other, place in places {
      if other != own and place.squared_distance_to(was) <= moved { return false }
    }
  }

  true
}

// A single millisecond needs no check, which is why the film can't stall.
proof fn millisecond_is_safe(film: Film, before: Int, now: Int) {
  require before <= now <= before + 1
  claim keeps_identities(film, before, now)

  prove every own: Piece {
    every other: Piece {
      own == other
        or is_nearer(
          place_at(film, before, own),
          place_at(film, now, own),
          place_at(film, now, other),
        )
    }
  } by {
    if own != other {
      pieces_are_solid(film.frame_at(before).layout, own, other)
      pieces_glide(film, before, now, own)
      pieces_glide(film, before, now, other)
      near_beats_far(
        place_at(film, before, own),
        place_at(film, now, own),
        place_at(film, now, other),
      )
    }
  }
}

proof fn near_beats_far(was: Place, own: Place, other: Place) {
  require is_within(was, own, 6 * mm), not is_within(was, other, 6 * mm * frame_ms)
  claim is_nearer(was, own, other)

  square_is_bounded(own.x - was.x, 6 * mm)
  square_is_bounded(own.y - was.y, 6 * mm)
}

proof fn square_is_bounded(number: Int, bound: Size) {
  claim if number.abs() <= bound { number * number <= bound * bound }
}
