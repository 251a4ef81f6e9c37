// Finds the moments at which the player's eye may have slipped from a diamond to a cube.
import ./film { Film, frame_ms }
import ./layout { Piece, piece_radius }
import ./round { Round }
import ./spot { mm }

// Two pieces are close when there's no more than 2 cm between them.
const close_distance = 2 * piece_radius + 20 * mm

// An unbroken run of frames in which two pieces are close, and the one in which they're nearest.
pub data Encounter { diamond: Piece, cube: Piece, first: Size, nearest: Size, last: Size }

fn squared_distance(film: Film, a: Piece, b: Piece, frame: Int) -> Int {
  spots = film.frames[frame].layout.spots
  spots[a].squared_distance_to(spots[b])
}

fn are_close(film: Film, a: Piece, b: Piece, frame: Int) -> Bool {
  // The middles of two 34 mm pieces are then within 54 mm.
  claim if 0 <= frame < film.frames.size {
    result == (filmed_gap(film, a, b, frame) <= 5400 * 5400)
  }

  squared_distance(film, a, b, frame) <= close_distance * close_distance
}

// The claims' own measure of the squared distance, which shares nothing with the code's.
spec fn filmed_gap(film: Film, a: Piece, b: Piece, frame: Int) -> Int {
  (one, other) = (film.frames[frame].layout.spots[a], film.frames[frame].layout.spots[b])
  (one.x - other.x) * (one.x - other.x) + (one.y - other.y) * (one.y - other.y)
}

// Whether the two were close all through it, and never nearer than at the moment that it marks.
spec fn did_happen(film: Film, it: Encounter) -> Bool {
  it.first <= it.nearest <= it.last < film.frames.size and every frame in it.first..=it.last {
    are_close(film, it.diamond, it.cube, frame)
      and filmed_gap(film, it.diamond, it.cube, it.nearest)
        <= filmed_gap(film, it.diamond, it.cube, frame)
  }
}

spec fn is_marked(encounters: [Encounter], diamond: Int, cube: Int, frame: Int) -> Bool {
  any it in encounters {
    it.diamond == diamond and it.cube == cube and it.first <= frame <= it.last
  }
}

// Whether every frame in which these two are close is part of one of the encounters.
pub spec fn marks_all(encounters: [Encounter], film: Film, diamond: Piece, cube: Piece) -> Bool {
  every frame in 0..film.frames.size {
    if are_close(film, diamond, cube, frame) { is_marked(encounters, diamond, cube, frame) }
  }
}

// Every close encounter between a lost diamond and a wrongly picked cube, in order of time.
pub fn encounters_in(round: Round) -> List<Encounter> {
  proved require round.phase() == :answered
  claim every it in result {
    round.verdict(it.diamond) == :lost
      and round.verdict(it.cube) == :wrong
      and did_happen(round.film, it)
  }

  claim every diamond: Piece {
    every cube: Piece {
      if round.verdict(diamond) == :lost and round.verdict(cube) == :wrong {
        marks_all(result, round.film, diamond, cube)
      }
    }
  }

  claim every at in 1..result.size { result[at - 1].nearest <= result[at].nearest }

  (diamonds, cubes) = (round.pieces_with(:lost), round.pieces_with(:wrong))
  var found = List<Encounter>()
  for done, diamond in diamonds {
    invariant every earlier in diamonds[..done] {
      every cube in cubes { marks_all(found, round.film, earlier, cube) }
    }

    found.append(encounters_with(round.film, diamond, cubes))
  }

  found.sorted_by(it => it.nearest)
}

fn encounters_with(film: Film, diamond: Piece, cubes: [Piece]) -> List<Encounter> {
  claim every it in result {
    it.diamond == diamond and cubes.has(it.cube) and did_happen(film, it)
  }

  claim every cube in cubes { marks_all(result, film, diamond, cube) }

  var found = List<Encounter>()
  for cube in cubes { found.append(encounters_between(film, diamond, cube)) }

  found
}

fn encounters_between(film: Film, diamond: Piece, cube: Piece) -> List<Encounter> {
  claim every it in result {
    it.diamond == diamond and it.cube == cube and did_happen(film, it)
  }

  claim marks_all(result, film, diamond, cube)

  var found = List<Encounter>(), frame = 0
  while frame < film.frames.size {
    if are_close(film, diamond, cube, frame) {
      encounter = encounter_from(film, diamond, cube, frame)
      found.push(encounter)
      frame = encounter.last
    }

    frame += 1
  }

  found
}

// Follows two pieces from a frame in which they're close, until they part.
fn encounter_from(film: Film, diamond: Piece, cube: Piece, first: Size) -> Encounter {
  proved require first < film.frames.size and are_close(film, diamond, cube, first)
  claim result.diamond == diamond and result.cube == cube and result.first == first
  claim did_happen(film, result)

  var nearest = first, last = first
  while last + 1 < film.frames.size and are_close(film, diamond, cube, last + 1) {
    last += 1
    if squared_distance(film, diamond, cube, last)
        < squared_distance(film, diamond, cube, nearest) {
      nearest = last
    }
  }

  Encounter { diamond, cube, first, nearest, last }
}

pub fn Encounter.time_ms(self) -> Int { @nearest * frame_ms }

pub fn Encounter.is_happening(self, time: Int) -> Bool { @first <= time / frame_ms <= @last }

// The room between the two pieces at their nearest, in millimeters. It's 0 if they bumped.
pub fn Encounter.gap_mm(self, film: Film) -> Int {
  distance = F64(squared_distance(film, @diamond, @cube, @nearest)).sqrt()
  ((distance - F64(2 * piece_radius)) / F64(mm)).round().to_int_clamped(0, 1000)
}

// Whether either piece was beneath a napkin when they were nearest.
pub fn Encounter.was_hidden(self, film: Film) -> Bool {
  frame = film.frames[@nearest]
  spots = frame.layout.spots
  frame.napkins.any(napkin => napkin.hides(spots[@diamond]) or napkin.hides(spots[@cube]))
}
