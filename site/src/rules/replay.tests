import ./helpers { answered, piece_lettered, stopped_round }
import ./round { Verdict }

fn replay_of(speed: Int, mistakes: Int) -> Replay {
  Replay.of(answered(stopped_round(4, speed: speed), mistakes)) else panic("it was answered")
}

test "a round with a full score replays from the start at its own speed, and stops at the end" {
  var replay = replay_of(5, 0)
  expect replay.time_ms() == replay.duration_ms() and not replay.is_playing
  replay.play_or_pause()
  replay.advance(1500)
  replay.play_or_pause()
  replay.advance(1500)
  expect replay.time_ms() == 1500
  replay.play_or_pause()
  replay.advance(60_000)
  expect replay.time_ms() == replay.duration_ms() and not replay.is_playing
}

test "the replay slows down at an encounter" {
  (speed, expected_ms) = each((2, 50), (6, 25), (10, 15))
  var replay = replay_of(speed, 3)
  replay.follow(none)
  moment = replay.encounters[0].time_ms()
  replay.pause_at(moment)
  replay.play_or_pause()
  replay.advance(100)
  expect replay.time_ms() == moment + expected_ms
}

test "the replay shows the real diamonds, moving just as they did in the round" {
  var replay = replay_of(5, 1)
  replay.advance(1300)
  time = each(0, 4003, 20_000)
  replay.pause_at(time)
  scene = replay.scene()
  for piece, sprite in scene.sprites {
    expect (sprite.look.gem == 1.0) == replay.round.diamonds.has(piece)
    expect sprite.pose == Scene.of_ice(replay.round.film, time).sprites[piece].pose
  }

  expect scene.tracks.size == 5
  for verdict in [Verdict.found, Verdict.lost, Verdict.wrong] {
    expect scene.tracks.filter(track => track.verdict == verdict).map(track => track.position)
      == replay.round.pieces_with(verdict).map(piece => scene.sprites[piece].pose.position)
  }
}

test "an encounter's pin is between its two pieces, and joins them only while they're close" {
  var replay = replay_of(5, 3)
  expect replay.scene().pins.all(pin => pin.pair is none)
  for index, encounter in copy replay.encounters {
    replay.pause_at(encounter.time_ms())
    scene = replay.scene()
    (diamond, cube) = (scene.sprites[encounter.diamond].pose, scene.sprites[encounter.cube].pose)
    expect scene.pins[index] == Pin {
      number: index + 1,
      position: (diamond.position + cube.position) / 2.0,
      pair: (diamond.position, cube.position),
    }
  }
}

test "the frost melts from the diamonds, and only the found ones glint" {
  var replay = replay_of(5, 1)
  expect replay.scene().sprites.all(sprite => sprite.look.gem == 0.0)
  replay.advance(500)
  for piece, sprite in replay.scene().sprites {
    expect (sprite.look.glint > 0.0) == (replay.round.verdict(piece) == :found)
  }

  expect replay.is_animating()
  replay.advance(800)
  expect not replay.is_animating()
    and replay.scene().sprites.all(sprite => sprite.look.glint == 0.0)
}

test "each diamond and pick has its own letter, and a trail of where it has just been" {
  var replay = replay_of(5, 1)
  replay.pause_at(4000)
  film = replay.round.film
  wrong = replay.round.pieces_with(:wrong)[0]
  track = replay.scene().tracks.filter(it => it.verdict == :wrong)[0]
  for verdict in [Verdict.found, Verdict.lost, Verdict.wrong] {
    expect replay.scene().tracks.filter(it => it.verdict == verdict).map(it => it.letter)
      == replay.round.pieces_with(verdict).map(piece => letter_of(film, piece))
  }

  // At 20 cm/s, half of a 13 cm trail is 325 ms.
  expect track.trail[0] == track.position
  expect track.trail[14] == pose_at(film, 3675, wrong).position
}

test "the napkins are sheer only while they may be hiding something" {
  var replay = replay_of(5, 1)
  (time, is_sheer) = each((0, false), (4000, true), (20_000, false))
  replay.pause_at(time)
  expect replay.scene().are_napkins_sheer == is_sheer
}

// The known deal, after these letters are picked. Three diamonds at 12 cm/s end as D, N and P.
fn replay_picking(letters: Str, speed: Int = 3) -> Replay {
  picks = letters.words().list()
  var round = stopped_round(picks.size, speed: speed)
  for letter in picks { expect round.toggle(piece_lettered(round.film, letter)) }

  expect round.answer()
  Replay.of(round) else panic("it was answered")
}

fn following(take replay: Replay, letter: Str) -> Replay {
  replay.follow(piece_lettered(replay.round.film, letter))
  replay
}

test "following a diamond leaves its encounters and their pins, with the numbers that they had" {
  (letter, numbers) = each(("N", "1 2 3 5 6"), ("D", "4"))
  all = replay_picking("B M P")
  var replay = following(all, letter)
  expect replay.shown().map(it => "{it.number}").join(" ") == numbers
  expect replay.scene().pins == replay.shown().map(it => all.scene().pins[it.number - 1])
  replay.follow(none)
  expect replay.shown().map(it => it.number) == [1, 2, 3, 4, 5, 6]
}

test "only a lost diamond can be followed, and only if another was lost too" {
  (picks, choices) = each(("D N P", ""), ("B N P", ""), ("B M P", "DN"), ("A B F", "DNP"))
  replay = replay_picking(picks)
  expect replay.choices().map(it => it.letter).join("") == choices
  for named in lettered(replay.round.film) {
    expect (following(replay, named.letter).followed == named.piece)
      == choices.contains(named.letter)
  }
}

test "the replay slows down only for the followed diamond's encounters" {
  // The first encounter is N's, and the fourth is D's.
  (letter, index, expected_ms) = each(("N", 0, 50), ("D", 0, 100), ("D", 3, 50))
  var replay = following(replay_picking("B M P"), letter)
  moment = replay.encounters[index].time_ms()
  replay.pause_at(moment)
  replay.play_or_pause()
  replay.advance(100)
  expect replay.time_ms() == moment + expected_ms
}

test "the followed diamond is marked, and every diamond and pick keeps its track" {
  all = replay_picking("B M P")
  tracks = following(all, "N").scene().tracks
  expect tracks.filter(track => track.is_followed).map(track => track.letter) == ["N"]
  expect tracks.map(track => Track { ..track, is_followed: false }) == all.scene().tracks
}

test "a replay with more than 12 encounters opens on one diamond" {
  (picks, speed, total, opening, shown) =
    each(("A B F", 3, 12, "All", 12), ("A B M", 3, 13, "D", 5), ("B C E F K N", 10, 112, "A", 20))
  replay = replay_picking(picks, speed: speed)
  expect replay.encounters.size == total and replay.shown().size == shown
  expect (replay.followed.map(piece => letter_of(replay.round.film, piece)) else "All") == opening
}

test "a diamond that had no encounter is passed over for the opening" {
  replay = replay_picking("B C P")
  expect replay.first_with_encounter() == piece_lettered(replay.round.film, "N")
}

test "without slow motion, even a crowded replay takes just as long as its film" {
  var replay = replay_picking("B C E F K N", speed: 10), taken_ms = 0
  replay.follow(none)
  replay.play_or_pause()
  while replay.is_playing {
    replay.advance(8, has_slow_motion: false)
    taken_ms += 8
  }

  expect taken_ms == replay.duration_ms() and 9150 <= taken_ms < 9250
}
