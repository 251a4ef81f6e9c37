// Once the tray has stopped, each piece gets a letter, by which it's picked and named in the
// replay. The letters run in reading order, so they say nothing about where a piece began.
import ./film { Film }
import ./layout { Piece, piece_count, tray_radius }
import ./spot { mm }

const alphabet = "ABCDEFGHIJKLMNOP"
const row_height = 80 * mm

pub data Lettered { key piece: Piece, letter: Text }

// The pieces, from A to P.
pub fn lettered(film: Film) -> List<Lettered> {
  // No piece is left without a letter, and so without a way to pick it.
  claim result.size == piece_count
  claim every piece: Piece {
    any named in result { named.piece == piece }
  }

  spots = film.last_frame().layout.spots
  var pieces = List.filled_by(piece_count, index => Piece(index))
  pieces.sort_by(piece => ((spots[piece].y + tray_radius) / row_height, spots[piece].x))
  List.filled_by(piece_count, at => Lettered { piece: pieces[at], letter: alphabet[at..at + 1] })
}

pub fn letter_of(film: Film, piece: Piece) -> Text {
  named = lettered(film).first_where(it => it.piece == piece) else panic("every piece has a letter")
  named.letter
}

test "every piece has a letter of its own, in reading order" {
  film = Film(3, each(1, 2, 3))
  names = lettered(film)
  expect names.map(it => it.letter).join("") == "ABCDEFGHIJKLMNOP"
  expect Set.of(names.map(it => it.piece)).size == 16
  expect names.all(it => letter_of(film, it.piece) == it.letter)

  spots = names.map(it => film.last_frame().layout.spots[it.piece])
  for at in 1..16 {
    (earlier, later) = (spots[at - 1], spots[at])
    expect later.y > earlier.y or (later.x >= earlier.x and earlier.y - later.y < 80 * mm)
  }
}
