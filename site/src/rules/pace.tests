import ./level { Speed }
import ./scene { Scene }

// Whether each piece of the earlier picture is nearest to itself in the later one, measured the
// plain way on what the painter is given.
fn look_the_same(film: Film, before: Int, now: Int) -> Bool {
  (earlier, later) = (Scene.of_ice(film, before).sprites, Scene.of_ice(film, now).sprites)
  for own, sprite in earlier {
    gaps = later.map(other => (other.pose.position - sprite.pose.position).length())
    if gaps.count(gap => gap <= gaps[own]) > 1 { return false }
  }

  true
}

// The times in the film that a screen shows, if it draws a frame this often.
fn times_shown(film: Film, gap_ms: u16) -> List<Int> {
  var times: List<Int> = [0], time = 0
  while time < film.duration_ms() {
    time += followable_ms(film, i32(time), gap_ms)
    times.push(time)
  }

  times
}

test "at 40 cm/s a slow screen would let pieces seem to swap, and holding the film back stops it" {
  (film, gap_ms) = (Film(10, each(1, 2)), each(48, 100))
  unpaced = List.filled_by(8000 / gap_ms, step => step * gap_ms)
  expect unpaced.count(time => not look_the_same(film, time, time + gap_ms)) > 10

  times = times_shown(film, u16(gap_ms))
  for at in 1..times.size { expect look_the_same(film, times[at - 1], times[at]) }
}

test "at 24 frames a second or more, a swirl loses under 1% of its speed" (
  speed: Speed,
  seed: Int,
) {
  set_time_limit(120s)
  film = Film(speed, seed)
  for gap_ms in [17, 33, 42] {
    frames = times_shown(film, u16(gap_ms)).size - 1
    expect 100 * (frames - 1) * gap_ms < 101 * film.duration_ms()
  }
}
