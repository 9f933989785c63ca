// The hour before sunrise, in which the player's pair learns its calls.
import json { Json }
import ./calls { Call, Letters, Pairing, Part }
import ./openings { Opening }
import ./repertoire { Repertoire, is_word }

pub const night_minutes = 60

pub type Minutes = Int where 0 <= it <= night_minutes

// A call is either taught by the player, or found more slowly by the gibbon itself.
pub table Lesson | minutes: Int {
  taught         | 3
  improvised     | 9
}

// The page counts time in lessons, each of which is as long as it takes to teach a call.
pub fn lessons_in(minutes: Int) -> Int { minutes / Lesson.taught.minutes }

pub const improvising_lessons = lessons_in(Lesson.improvised.minutes)

// A song has room for what one night can learn: the opening's two calls, and one for each lesson.
pub const max_calls = 2 + night_minutes / Lesson.taught.minutes

pub type Refusal = already_known | too_late | full | nothing_fits | already_sung

pub type Rehearsal {
  // The word that the morning starts from, whose two calls are always sung.
  pub readonly opening: Pairing,
  pub readonly known: List<Call>,
  resting: List<Call>,
  pub readonly minutes_left: Minutes,
  // How many calls came from an earlier song, apart from the opening's.
  pub readonly carried: Size = 0,
}
  // allow(slow-guard): A night adds only 20 calls to the song that it starts with.
  claim every later in 0..@known.size {
    every earlier in 0..later { @known[earlier] != @known[later] }
  }
  // Beyond those that it starts with, no call is learned without spending time on it.
  claim (@known.size - 2 - @carried) * Lesson.taught.minutes <= night_minutes - @minutes_left
  claim @carried == 0 or @carried <= @known.size - 2
  claim @known.has(@opening.call(:beginning)) and not @resting.has(@opening.call(:beginning))
  claim @known.has(@opening.call(:ending)) and not @resting.has(@opening.call(:ending))
  // A saved game is tested against all of these as it's read, and the neighbors rely on this one.
  claim is_word(@opening)
  // allow(slow-guard): A night adds only 20 calls to the song that it starts with.
  claim every call in @resting { @known.has(call) }
  // allow(slow-guard): A night adds only 20 calls to the song that it starts with.
  claim @known.count(call => not @resting.has(call)) <= max_calls

pub Rehearsal is Json { omits_defaults = true }

pub fn Rehearsal.new(opening: Opening) -> Rehearsal {
  claim result.opening == opening and result.known.size == 2 and result.carried == 0
  claim result.minutes_left == 20 * Lesson.taught.minutes

  Rehearsal {
    opening,
    known: [opening.call(:beginning), opening.call(:ending)],
    resting: [],
    minutes_left: night_minutes,
  }
}

// Whether a night from this opening could sing the song.
pub fn can_carry(opening: Pairing, song: Repertoire) -> Bool {
  song.call_count() <= max_calls and song.has_the_calls_of(opening) and song.is_well_formed()
}

// Starts a night with a song's calls. Returns none if no night from this opening could sing it.
pub fn Rehearsal.carrying(opening: Opening, song: Repertoire) -> Rehearsal? {
  claim (result is not none)
    == (song.has_the_calls_of(opening) and song.has_no_call_twice() and song.call_count() <= 22)
  claim if result is some(night) { night.starts_from(opening, song) }

  if not can_carry(opening, song) { return none }
  beginnings = song.beginnings.map(letters => Call { part: :beginning, letters })
  endings = song.endings.map(letters => Call { part: :ending, letters })
  spec (kiris, malis) = (beginnings, endings)
  known = beginnings + endings
  night = Rehearsal {
    opening,
    known,
    resting: [],
    minutes_left: night_minutes,
    carried: known.size - 2,
  }

  prove every call in night.known { night.sings(call) }
  prove kiris.filter(call => call.part == :beginning and night.sings(call)) == kiris
  prove malis.filter(call => call.part == :beginning and night.sings(call)).is_empty()
  prove night.known.filter(call => call.part == :beginning and night.sings(call)) == kiris
  prove malis.filter(call => call.part == :ending and night.sings(call)) == malis
  prove kiris.filter(call => call.part == :ending and night.sings(call)).is_empty()
  prove night.known.filter(call => call.part == :ending and night.sings(call)) == malis
  prove night.sung(:beginning) == song.beginnings
  prove night.sung(:ending) == song.endings
  night
}

// Whether it has all 20 lessons, and sings exactly this song and knows no other call. Kiri's calls
// count as learned before Mali's.
pub spec fn Rehearsal.starts_from(self, opening: Pairing, song: Repertoire) -> Bool {
  @opening == opening
    and @minutes_left == 20 * Lesson.taught.minutes
    and @repertoire() == song
    and @known.size == song.beginnings.size + song.endings.size
    and every at, call in @known {
      @sings(call) and (call.part == :beginning) == (at < song.beginnings.size)
    }
}

pub fn Rehearsal.sings(self, call: Call) -> Bool { @known.has(call) and not @resting.has(call) }

pub fn Rehearsal.is_opening(self, call: Call) -> Bool { call == @opening.call(call.part) }

pub fn Rehearsal.has_time_for(self, lesson: Lesson) -> Bool { lesson.minutes <= @minutes_left }

// A call that clashes takes up room, and one that's set aside doesn't.
pub fn Rehearsal.is_full(self) -> Bool {
  claim result == (@repertoire().beginnings.size + @repertoire().endings.size == 22)

  @known.count(call => not @resting.has(call)) == max_calls
}

// A call is learned even if it clashes, so that the player can choose which side to give up.
pub fn Rehearsal.learn(edit self, call: Call, lesson: Lesson) {
  claim succeeds
    == (not old @known.has(call) and lesson.minutes <= old @minutes_left and not old @is_full())
  claim if fails { identical(self, old self) }
  claim if succeeds { @known == old @known + [call] }
  claim if succeeds { @minutes_left == old @minutes_left - lesson.minutes }

  if @known.has(call) { fail Refusal.already_known }
  if not @has_time_for(lesson) { fail Refusal.too_late }
  if @is_full() { fail Refusal.full }
  @known.push(call)
  @minutes_left -= lesson.minutes
}

pub fn Rehearsal.set_aside(edit self, call: Call) {
  claim @known == old @known and @minutes_left == old @minutes_left
  claim @sings(call) == @is_opening(call)
  claim every other in @known { other == call or @sings(other) == (old self).sings(other) }

  if @sings(call) and not @is_opening(call) { @resting.push(call) }
}

pub fn Rehearsal.bring_back(edit self, call: Call) {
  claim fails == (old @is_full() and @known.has(call) and not (old self).sings(call))
  claim @known == old @known and @minutes_left == old @minutes_left
  claim if fails { identical(self, old self) } else { @sings(call) == @known.has(call) }
  claim every other in @known { other == call or @sings(other) == (old self).sings(other) }

  if @resting.has(call) and @is_full() { fail Refusal.full }
  spec before = old self
  @resting.retain(other => other != call)

  // A call is known only once, so the song grows by at most one.
  prove @known.count(other => other == call) <= 1
  prove @known.count(other => not @resting.has(other))
    <= @known.count(other => not before.resting.has(other)) + @known.count(other => other == call)
}

pub fn Rehearsal.repertoire(self) -> Repertoire {
  claim every call: Call { result.calls(call.part).has(call.letters) == @sings(call) }
  claim result.has_no_call_twice()
  claim result.call_count() == @known.count(call => not @resting.has(call))

  Repertoire { beginnings: @sung(:beginning), endings: @sung(:ending) }
}

fn Rehearsal.sung(self, part: Part) -> List<Letters> {
  @known.filter(call => call.part == part and @sings(call)).map(call => call.letters)
}
