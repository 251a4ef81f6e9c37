// One round, from the drop to the answer.
import random
import ./film { Film }
import ./layout { Piece, piece_count }
import ./level { Level, ShownSpeed }
import ./pace { followable_ms, keeps_identities, without_leap }
import ./thief { swirl_ms, windup_ms }

pub type Phase = dropping | swirling | picking | answered

// What became of a piece. A `lost` one is a diamond that wasn't picked, and a `wrong` one is a cube
// that was.
pub type Verdict = found | lost | wrong | ice

// The swirl and the choice of diamonds each have a seed, so that neither says anything of the
// other.
pub data Seeds { swirl: Int, diamonds: Int }

// Which pieces are diamonds is private to this file. Each method that tells has a `proved require`
// on the phase, so no view, sound or scene can ask between the first movement and the answer.
pub type Round {
  pub readonly level: Level,
  pub readonly film: Frozen<Film>,
  diamonds: Set<Piece>,
  pub readonly picks: Set<Piece> = Set<Piece>(),
  pub readonly clock_ms: u16 = 0,
  // How much longer the swirl's stretch at full speed took on this screen than it does in the film.
  late_ms: Size = 0,
  is_answered: Bool = false,
}
  claim @diamonds.size == @level.diamonds
  claim @picks.size <= @level.diamonds
  claim if @is_answered { @picks.size == @level.diamonds }
  claim if not @picks.is_empty() { @clock_ms >= drop_ms(@level) + @film.duration_ms() }
  // These also hold for any method that's added later.
  claim every method { is_same_deal(self, old self) }
  claim every method { @late_ms >= old @late_ms }
  claim every method {
    if old @is_answered { @is_answered and identical(@picks, old @picks) }
  }

// How long the diamonds take to fall, glint and frost over. More of them are shown for longer.
pub fn drop_ms(level: Level) -> Int { 2400 + 350 * level.diamonds }

pub fn Round.new(level: Level, seeds: Seeds) -> Round {
  // The pieces move in the same way whichever of them are diamonds, and however many.
  claim identical(result.film, Frozen.of(Film(level.speed, seeds.swirl)))
  claim result.level == level and result.phase() == :dropping and result.late_ms == 0

  var rng = random.new(seeds.diamonds), diamonds = Set<Piece>()
  while diamonds.size < level.diamonds { diamonds.add(rng.below(piece_count)) }

  Round { level, film: Frozen.of(Film(level.speed, seeds.swirl)), diamonds }
}

// The time in the film, which is negative during the drop.
pub fn Round.film_ms(self) -> Int { Int(@clock_ms) - drop_ms(@level) }

pub fn Round.phase(self) -> Phase {
  if @is_answered { return :answered }
  if @film_ms() < 0 { return :dropping }
  if @film_ms() < @film.duration_ms() { :swirling } else { :picking }
}

pub fn Round.is_moving(self) -> Bool { @phase() is :dropping | :swirling }

// The diamonds, in the order in which they land.
pub fn Round.shown_diamonds(self) -> List<Piece> {
  proved require @phase() is :dropping | :answered
  claim result.size == @level.diamonds
  claim every piece: Piece { result.has(piece) == @diamonds.has(piece) }

  @diamonds.keys()
}

// Whether two rounds have the same diamonds in the same swirl.
spec fn is_same_deal(a: Round, b: Round) -> Bool {
  a.level == b.level and identical(a.diamonds, b.diamonds) and identical(a.film, b.film)
}

// This may leap, so the page has to use `play_frame` instead.
internal fn Round.advance(edit self, elapsed_ms: u16) {
  claim identical(@picks, old @picks)
  claim @film_ms() == min(old @film_ms() + elapsed_ms, @film.duration_ms())

  @clock_ms = u16(min(Int(@clock_ms) + elapsed_ms, drop_ms(@level) + @film.duration_ms()))
}

// Moves on to the screen's next frame, but never so far that two pieces could seem to swap.
pub fn Round.play_frame(edit self, elapsed_ms: Size) {
  spec due = old @film_ms() + min(elapsed_ms, 100)
  claim keeps_identities(@film, old @film_ms(), @film_ms())
  claim @film_ms() <= due and identical(@picks, old @picks)
  claim if old @is_moving() and elapsed_ms > 0 { @film_ms() > old @film_ms() }

  // It keeps to real time whenever that's safe.
  claim if keeps_identities(@film, old @film_ms(), due) {
    @film_ms() == min(due, @film.duration_ms())
  }

  // At full speed, each millisecond that passes is either played or counted as late.
  claim if 600 <= old @film_ms() < 8000 {
    @film_ms() + @late_ms == old @film_ms() + old @late_ms + elapsed_ms
  } else {
    @late_ms == old @late_ms
  }

  before = @film_ms()
  @advance(followable_ms(@film, i32(before), without_leap(elapsed_ms)))
  if windup_ms <= before < swirl_ms { @late_ms += elapsed_ms - (@film_ms() - before) }
}

// The speed that's nearest to the one at which the swirl was seen. It's 0 if that was under half of
// the slowest.
pub fn Round.speed_shown(self) -> ShownSpeed {
  // What should have taken 7.4 seconds took this long, and the answer is within half a step.
  spec real_ms = 7400 + @late_ms
  claim 2 * (result * real_ms - @level.speed * 7400).abs() <= real_ms
  claim result <= @level.speed

  filmed_ms = swirl_ms - windup_ms
  taken_ms = filmed_ms + @late_ms
  (2 * @level.speed * filmed_ms + taken_ms) / (2 * taken_ms)
}

pub fn Round.picks_left(self) -> Int { @level.diamonds - @picks.size }

// Picks a piece, or puts it back. Returns false if it's not the time, or there are no picks left.
pub fn Round.toggle(edit self, piece: Piece) -> Bool {
  claim @phase() == old @phase()
  claim result == (old @phase() == :picking and (old @picks.has(piece) or old @picks_left() > 0))
  claim every other: Piece {
    (@picks.has(other) != old @picks.has(other)) == (result and other == piece)
  }

  if @phase() != :picking { return false }
  if @picks.swap_remove(piece) { return true }
  @picks_left() > 0 and @picks.add(piece)
}

pub fn Round.can_answer(self) -> Bool { @phase() == :picking and @picks_left() == 0 }

// Makes the picks final. It returns true at most once, so that a round can't be counted twice.
pub fn Round.answer(edit self) -> Bool {
  claim identical(@picks, old @picks)
  claim result == (old @phase() == :picking and @picks.size == @level.diamonds)
  claim if result { @phase() == :answered } else { identical(self, old self) }

  if not @can_answer() { return false }
  @is_answered = true
  true
}

pub fn Round.verdict(self, piece: Piece) -> Verdict {
  proved require @phase() == :answered
  claim (result == :found) == (@diamonds.has(piece) and @picks.has(piece))
  claim (result == :lost) == (@diamonds.has(piece) and not @picks.has(piece))
  claim (result == :wrong) == (@picks.has(piece) and not @diamonds.has(piece))

  judge(@diamonds.has(piece), @picks.has(piece))
}

table judge(is_diamond: Bool, is_picked: Bool) -> Verdict {
  true  | true  => :found
  true  | false => :lost
  false | true  => :wrong
  false | false => :ice
}

pub fn Round.pieces_with(self, verdict: Verdict) -> List<Piece> {
  proved require @phase() == :answered
  claim every piece: Piece { result.has(piece) == (@verdict(piece) == verdict) }

  var pieces = List<Piece>()
  for piece in 0..piece_count {
    if @verdict(piece) == verdict { pieces.push(piece) }
  }

  pieces
}

pub fn Round.found_count(self) -> Int {
  proved require @phase() == :answered
  claim 0 <= result <= @level.diamonds
  claim (result == @level.diamonds) == every diamond in @diamonds { @picks.has(diamond) }

  @diamonds.count(diamond => @picks.has(diamond))
}

pub fn Round.has_full_score(self) -> Bool {
  proved require @phase() == :answered

  @found_count() == @level.diamonds
}
