// Building on a song, from a verdict or from the songbook.
import json
import test_tabs { BrowserTab, css, open_tab, wait }
import ./grid_scrolling { Grids }
import ./helpers {
  Ear, NoStrays, StillGrids, alerts, best_of, build, build_on_the_kept_song, calls_in, gold_song,
  journal_of, open_a_full_practice, open_at_the_first_verdict, progress, see_the_kept_song, shown,
  sing, start_practice, teach, teach_the_first_song,
}
import ./improvising { fitting_calls }
import ./openings { Opening }
import ./repertoire { Repertoire }
import ./save_helpers { damage, open_from, saved, written_night, written_practice }
import ./songbook { Entry, Songbook }
import ./speaker { Speaker }
import ./stray_presses { Clicks }

with test_tabs, Speaker = Ear {}, Grids = StillGrids {}, Clicks = NoStrays {}

fn build_on_the_first_song() -> BrowserTab {
  tab = open_at_the_first_verdict()
  tab.click(build)
  tab
}

test "a verdict's song is carried into a practice for nothing, and the morning is left as it was" {
  tab = open_tab("/")
  teach_the_first_song(tab)
  for button in ["Sing at sunrise", "Encore"] {
    tab.click(button)
    expect not tab.is_visible(build)
    tab.click("Skip to the end")
  }

  (season, ladder) = (tab.stored(:local, "season"), shown(tab, "ol li"))
  tab.click(build)
  expect tab.is_visible("You’re practicing STAND.") and tab.is_visible("5:00 a.m.")
  expect progress(tab) == "36 with 20 lessons left" and shown(tab, ".aside button") == ""
  expect shown(tab, ".call") == "-AND -ACK -AG -AKE -ASH -OW ST- H- B- L- R- S-"
  expect tab.is_visible("Set H- aside") and not tab.is_visible("Set ST- aside")

  teach(tab, "-OW")
  expect shown(tab, ".remarks p") == "Mali already knows -OW. That took no time."
  expect progress(tab) == "36 with 20 lessons left"
  teach(tab, "-ANK")
  expect progress(tab) == "42 with 19 lessons left"
  tab.click("Sing at sunrise")
  expect not tab.is_visible(build)
  tab.click("Skip to the end")
  expect shown(tab, ".standing") == "Bronze 42 out of a perfect 72. A new best!"

  tab.click("Back to the morning")
  expect tab.is_visible("Morning 1") and shown(tab, ".verdict p").starts_with("36 words to 6.")
  expect journal_of(tab) == "1 STAND Lars 36 6 won" and shown(tab, "ol li") == ladder
  expect tab.stored(:local, "season") == season
}

test "a carried call can clash and be left behind, and Try again starts from the bare opening" {
  tab = build_on_the_first_song()
  teach(tab, "-ING")
  expect shown(tab, ".clash b") == "-ING clashes with H-:"
  expect progress(tab) == "0 with 19 lessons left"
  for (button, score) in [("Set H- aside", 35), ("Bring back H-", 0), ("Set H- aside", 35)] {
    tab.click(button)
    expect progress(tab) == "{score} with 19 lessons left"
  }

  sing(tab)
  expect shown(tab, ".standing") == "No medal 35 out of a perfect 72. Not a new best: yours is 36."
  tab.click(build)
  expect progress(tab) == "35 with 20 lessons left" and tab.is_visible("5 × 7, all words")
  expect shown(tab, "tbody .call") == "ST- B- L- R- S-" and shown(tab, ".aside button") == ""
  expect best_of(tab, "STAND") == "36 Bronze See"
  sing(tab)
  tab.click("Try again")
  expect progress(tab) == "1 with 20 lessons left"
}

test "for a tie in the hints, Kiri's carried calls come before Mali's" {
  tab = open_tab("/")
  teach(tab, "-ASH BR- W- L-")
  sing(tab)
  expect shown(tab, ".in-the-way")
    == "-ASH was most in the way. It kept out BL-, GL-, GR- and STR-."
  tab.click(build)
  sing(tab)
  expect shown(tab, ".standing") == "No medal 8 out of a perfect 72. Not a new best: yours is 8."
  expect shown(tab, ".in-the-way")
    == "BR- was most in the way. It kept out -ENT, -ILT, -ORE and -OVE."
}

test "a song that scored nothing can't be built on, in a morning or in a practice" {
  tab = if each(true, false) { open_tab("/") } else { build_on_the_first_song() }
  teach(tab, "CL-")
  sing(tab)
  expect shown(tab, ".standing").starts_with("No medal 0 ") and not tab.is_visible(build)
}

const full = "The song is full, at 22 calls. Set a call aside first. That took no time."

// Presses a button, and expects that to be refused, with nothing changed.
fn expect_no_room(tab: BrowserTab, button: Str) {
  before = saved(tab, "practice")
  tab.click(button)
  expect tab.is_visible(full) and saved(tab, "practice") == before
}

test "one row can't be built past 22 calls, though one call can take another's place" {
  set_time_limit(120s)
  tab = open_tab("/")
  sing(tab)
  tab.click(build)
  teach(tab, "-AB -ACK -AFF -AG -AGE -AID -AIN -AIR -AKE -ALE -ALK -ALL -AMP -ANCE -ANCH -ANK")
  teach(tab, "-APH -AR -ARCH -ARE")
  sing(tab)
  expect shown(tab, ".standing").starts_with("No medal 21 ")
  tab.click(build)
  tab.type("Mali sings endings", "ARK")
  expect_no_room(tab, "Teach Mali")
  expect progress(tab) == "21 with 20 lessons left" and tab.value("Mali sings endings") == "ARK"
  expect shown(tab, ".ideas small") == "The song is full The song is full"

  tab.click("Set -AB aside")
  expect progress(tab) == "20 with 20 lessons left" and not tab.screen().contains("full")
  tab.click("Teach Mali")
  expect_no_room(tab, "Bring back -AB")
  expect progress(tab) == "21 with 19 lessons left"
}

const improvise = ["Let Kiri improvise, for 3 lessons", "Let Mali improvise, for 3 lessons"]

test "a gold song is full, and is offered no call until one is set aside" {
  set_time_limit(120s)
  tab = open_tab("/")
  teach(tab, gold_song)
  sing(tab)
  expect shown(tab, ".standing") == "Gold 72 out of a perfect 72. A new best!"
  expect shown(tab, ".missed.ending") == "Mali: 1 ending would have fitted: -UNG."
  expect shown(tab, ".full") == "The song was full, at 22 calls, so there was no room for another."

  tab.click(build)
  expect improvise.all(button => tab.is_disabled(button))
  expect shown(tab, ".ideas small") == "The song is full The song is full"
  tab.click("Set -UMP aside")
  expect progress(tab) == "68 with 20 lessons left"
  expect shown(tab, "form.ending small") == "1 more would fit"

  // A call that clashes takes up room too.
  teach(tab, "CL-")
  tab.type("Mali sings endings", "UNG")
  expect_no_room(tab, "Teach Mali")
  expect progress(tab) == "0 with 19 lessons left"
  tab.click("Give up CL-")
  wait(1s)
  tab.click(improvise[1])
  expect progress(tab) == "72 with 16 lessons left" and shown(tab, ".fit b") == "-UNG fits:"

  tab.click("Set -OW aside")
  sing(tab)
  expect shown(tab, ".standing").starts_with("Silver 68 ") and tab.count(css(".full")) == 0
}

test "a full song refuses each call for its own reason, and never blames another tab" {
  set_time_limit(120s)
  tab = open_a_full_practice()
  expect shown(tab, ".finale span") == "Your best is perfect already."
  for (typed, remark) in [
    ("-UMP", "Mali already knows -UMP. That took no time."),
    ("b4", "A call is 1 to 5 letters, from A to Z. That took no time."),
    ("-UNG", full),
  ] {
    teach(tab, typed)
    expect shown(tab, ".remarks p") == remark and progress(tab) == "72 with 20 lessons left"
    expect not tab.screen().contains("Another tab")
  }
}

test "a kept song is built into gold across a reload, while the next morning waits" {
  set_time_limit(120s)
  tab = build_on_the_first_song()
  teach(tab, "-ANK")
  sing(tab)
  for button in ["Back to the morning", "Next morning"] { tab.click(button) }
  teach(tab, "B-")
  season = tab.stored(:local, "season")
  build_on_the_kept_song(tab)
  expect progress(tab) == "42 with 20 lessons left"
  for button in ["Set H- aside", "Set B- aside"] { tab.click(button) }
  expect progress(tab) == "28 with 20 lessons left"

  teach(tab, "-AID -ATE -AVE -AY -ENT -ICK -ING -INK -OCK -UCK -UMP")
  tab.reload()
  expect progress(tab) == "72 with 9 lessons left" and shown(tab, ".aside button") == "H- B-"
  expect best_of(tab, "STAND") == "42 Bronze See"
  expect shown(tab, ".finale span") == "This song is perfect, so sing it."
  sing(tab)
  expect shown(tab, ".standing") == "Gold 72 out of a perfect 72. A new best!"
  see_the_kept_song(tab)
  expect tab.is_visible("72 words, 4 by 18.")

  for button in ["Close", "Back to the morning"] { tab.click(button) }
  expect tab.is_visible("Morning 2") and shown(tab, "tbody .call") == "L- B-"
  expect tab.is_visible("19 lessons left") and tab.stored(:local, "season") == season
}

test "a kept song can't be built on while its opening is an unsung morning's, and says why" {
  set_time_limit(120s)
  tab = open_tab("/")
  teach_the_first_song(tab)
  for _ in openings.all {
    sing(tab)
    tab.click("Next morning")
  }

  expect tab.is_visible("Morning 15")
  see_the_kept_song(tab)
  expect tab.count(css("dialog .word")) == 36 and tab.is_disabled(build)
  expect shown(tab, ".why-not")
    == "You can’t build on this song until STAND can be practiced. "
      + "It’s this morning’s, so sing that first."
  tab.click("Play")
  expect shown(tab, "dialog .sounding") == "STAND"

  tab.click("Close")
  sing(tab)
  build_on_the_kept_song(tab)
  expect progress(tab) == "36 with 20 lessons left"
  for button in ["Back to the morning", build] { tab.click(button) }
  expect progress(tab) == "1 with 20 lessons left"
}

test "leaving or replacing a practice that was built on a song asks only if it has used lessons" {
  tab = build_on_the_first_song()
  tab.click("Back to the morning")
  expect tab.is_visible("Morning 1") and not tab.is_visible("Drop it")
  tab.click(build)
  teach(tab, "-ANK")
  for (answer, left) in [
    ("Keep practicing", "42 with 19 lessons left"),
    ("Drop it", "36 with 20 lessons left"),
  ] {
    build_on_the_kept_song(tab)
    tab.click(answer)
    expect progress(tab) == left
  }

  start_practice(tab, "STAND")
  expect progress(tab) == "1 with 20 lessons left"
}

test "a kept song's button waits for the verdict, and is then for the song that's shown" {
  tab = build_on_the_first_song()
  teach(tab, "-ANK")
  tab.click("Sing at sunrise")
  see_the_kept_song(tab)
  expect tab.is_disabled(build)
  expect shown(tab, ".why-not") == "You can build on this song after the verdict."
  wait(1m)
  expect tab.count(css(".why-not")) == 0
  tab.click(build)
  expect progress(tab) == "42 with 20 lessons left"
}

test "a kept song that has outlasted its opening's result can't be built on, and says why" {
  tab = open_tab("/")
  teach(tab, "B-")
  sing(tab)
  tab.click("Next morning")
  damage(tab, "season", "STAND", "SWING")
  see_the_kept_song(tab)
  expect tab.is_disabled(build) and shown(tab, ".why-not").ends_with("Not yet sung at a sunrise.")
}

test "a kept song that's been edited out of its opening can't be built on" {
  tab = open_tab("/")
  sing(tab)
  tab.click("Next morning")
  damage(tab, "songbook", `["ST"],"endings":["AND"]`, `["STA"],"endings":["ND"]`)
  see_the_kept_song(tab)
  expect tab.is_disabled(build) and shown(tab, ".why-not").ends_with("could have sung it.")
}

test "on a phone, a double tap on Skip doesn't land on the button" {
  set_time_limit(120s)
  tab = open_tab("/")
  tab.resize(390, 844)
  teach(tab, "B- H- -ILL -ACK")
  for _ in ["morning", "practice"] {
    tab.click("Sing at sunrise")
    wait(1s)
    skip = tab.bounding_box("Skip to the end")
    tab.click("Skip to the end")
    expect not tab.bounding_box(build).overlaps(skip)
      and not tab.overflows_horizontally(css("html"))
    tab.click(build)
  }
}

test "a practice that was saved before songs could be built on still opens" {
  tab = open_from("L", "IGHT", wins: 1)
  (added, resting) = (calls_in("-OW R-"), calls_in("R-"))
  night = written_night(openings.after(0), added: added, resting: resting, minutes_left: 54)
  tab.store(:local, "practice", written_practice(night))
  tab.reload()
  expect alerts(tab) == "" and tab.is_visible("18 lessons left")
  expect shown(tab, ".word") == "STAND STOW" and shown(tab, ".aside button") == "R-"
}

// Opens a bare morning's verdict, as it was saved before a song could be full. The opening's kept
// song has this many endings, and so has an unsung practice, which has set the last few aside.
fn open_an_older_game(opening: Opening, endings: Size, aside: Size = 0) -> BrowserTab {
  var song = Repertoire.of(opening)
  added = fitting_calls(song, :ending)[..endings - 1]
  song.endings += added.map(call => call.letters)
  var book = Songbook()
  book.add(Entry { opening: opening.spelling(), score: endings, night: none, song: :kept(song) })
  resting = added[added.size - aside..]
  night = written_night(opening, added: added, resting: resting, carried: added.size)

  tab = open_from(opening.beginning, opening.ending)
  sing(tab)
  tab.store(:local, "songbook", json.encode(book))
  tab.store(:local, "practice", written_practice(night))
  tab.reload()
  tab
}

test "an older song of too many calls keeps its best and can be heard, but its practice is lost" {
  set_time_limit(120s)
  (position, endings, medal) = each((0, 22, "No medal"), (0, 41, "Bronze"), (9, 80, "Gold"))
  opening = openings.after(position)
  tab = open_an_older_game(opening, endings)
  expect alerts(tab) == "Your saved practice was lost, so you’re back at the morning."
  expect tab.is_visible("Morning 1") and tab.is_visible("The Lars keep their tree")

  tab.click("Next morning")
  tab.reload()
  expect best_of(tab, opening.spelling()) == "{endings} {medal} See"
  for button in ["Songbook", "See your song from {opening.spelling()}", "Play"] {
    tab.click(button)
  }

  expect tab.count(css("dialog .word")) == endings and tab.is_disabled(build)
  expect shown(tab, "dialog .sounding") == opening.spelling()
  expect shown(tab, ".why-not")
    == "You can’t build on this song, since it has {endings + 1} calls, and a song is now full at 22."
}

test "an older practice that sings just 22 calls opens as it was, with all of its lessons" {
  set_time_limit(120s)
  aside = each(1, 59)
  tab = open_an_older_game(openings.after(9), 21 + aside, aside: aside)
  expect tab.count(css("[role=alert]")) == 0 and tab.count(css(".aside button")) == aside
  expect progress(tab) == "21 with 20 lessons left"

  for call in tab.texts(css("thead .call"))[1..] { tab.click("Set {call} aside") }
  teach(tab, "A B C D E F G H I J K L M N O P Q R T U")
  tab.reload()
  expect tab.count(css(".word, .silence")) == 21 and tab.is_disabled("Teach Kiri")
}

test "random clicking and typing in a practice that builds on a song breaks nothing" {
  set_time_limit(120s)
  tab = build_on_the_first_song()
  tab.run_random_steps(80)
}
