import ./helpers { stopped_round }
import ./level { Level }
import ./round { Seeds }

fn round_at(diamonds: Int, clock_ms: Int) -> Round {
  var round = Round(Level { diamonds, speed: 2 }, Seeds { swirl: 1, diamonds: 1 })
  round.advance(u16(clock_ms))
  round
}

fn pieces_where(scene: Scene, is_wanted: fn(Sprite) -> Bool) -> List<Piece> {
  List.filled_by(piece_count, i => Piece(i)).filter(piece => is_wanted(scene.sprites[piece]))
}

test "the diamonds, and no others, lie in plain sight for a second, and glint once" {
  var round = round_at(each(1..=6), 0)
  diamonds = round.diamonds.keys().sorted()
  var ms_in_sight = 0, glints = 0, was_glinting = false
  while round.phase() == :dropping {
    scene = Scene.of_round(round)
    expect pieces_where(scene, sprite => sprite.look != Look {}).all(piece => diamonds.has(piece))
    in_sight = pieces_where(scene, sprite => sprite.look.gem == 1.0 and sprite.look.height == 0.0)
    if in_sight == diamonds { ms_in_sight += 10 }
    is_glinting = pieces_where(scene, sprite => sprite.look.glint > 0.0) == diamonds
    if is_glinting and not was_glinting { glints += 1 }
    was_glinting = is_glinting
    round.advance(10)
  }

  expect ms_in_sight >= 1000 and glints == 1
}

test "the diamonds have turned to ice before anything moves" {
  diamonds = each(1..=6)
  round = round_at(diamonds, 2399 + 350 * diamonds)
  expect round.phase() == :dropping
  expect Scene.of_round(round) == Scene.of_ice(round.film, 0)
}

test "a piece is drawn between its frames" {
  film = Film(10, 1)
  (from, to) = (film.frames[500].layout.spots[7].in_mm(), film.frames[501].layout.spots[7].in_mm())
  expect pose_at(film, 4000, 7).position == from
  expect (pose_at(film, 4002, 7).position - (from * 0.75 + to * 0.25)).length() < 1e-9
}

test "at the stop, the pieces are drawn where the last frame has them, and the picks are ringed" {
  var round = stopped_round(3)
  expect round.toggle(11) and round.toggle(2)
  scene = Scene.of_round(round)
  expect pieces_where(scene, sprite => sprite.is_picked) == [2, 11]
  expect scene.sprites.map(sprite => sprite.pose.position)
    == round.film.last_frame().layout.spots.map(spot => spot.in_mm())
}
