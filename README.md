# Gibbon Duet at Sunrise

A word game that sings. Kiri sings beginnings, such as ST- and B-, and Mali answers with endings, such as -AND and -ING. Teach them calls so that every beginning makes a word with every ending. At sunrise they perform the whole repertoire against a neighboring pair's. The page synthesizes all of its sound, and draws its own forest.

It's written in Stet, whose pages are experimental. It has been tried only in Chromium.

    stet run --watch       # serves the page, with Node 22.15 or later
    stet test              # runs the tests, a few of them in Chromium
    stet test --scripts    # also listens to the built page, in `chromium` or CHROME_PATH
    stet prove             # proves the claims
    stet release           # writes the site to site/dist

## Playing

Type a call under either gibbon and press Enter. The grid shows every pairing, and a failed one is red. Give up either side of a clash, and press **Sing at sunrise** once you're ahead. Press any call to hear it. The **Songbook** has your best songs and medals, and is where a practice starts. **Build on this song** starts one with a song already in the grid. The game is saved in the browser.

The brief left these open, and the page settles them as follows.

- **The list** has about 3,700 words of one syllable, with no names and no added -S or -ED. It was written for this game without a dictionary, so it will have gaps. Add to it in site/src/words.txt, in order, and then run `stet accept site/src/app.stet site/src/rehearsal.Rehearsal:same site/src/practice.Practice:same site/src/songbook.Songbook:same`. That vouches that you've removed no word that a saved game may have as its opening, or in a song that's been sung. Tests that name a perfect score or a hint may then need the new one.
- **A call** is 1 to 5 letters, and may split a word anywhere.
- **A hyphen has to face the partner.** Spaces at either end aside, Kiri's field takes letters with at most one hyphen after them, and Mali's with at most one before them. Anything else is refused, takes no lesson and stays in its field. If the other field would have read it, the page says whose call it is.
- **A clashing call stays** until it's set aside, and the score is 0 meanwhile. Setting a call aside and bringing it back are free.
- **An ending that fits no beginning** is first sung alone when it's tried out, so that it can be heard.
- **A wide grid scrolls sideways by itself.** When a call is taught, improvised or brought back, it goes to that call's first red pairing, or else to its column if it's an ending. In a concert, or while a kept song plays, each grid follows the pairing that's being sung. The beginnings stay in view, the corner above them stays empty, and neither the page nor the keyboard's focus moves.
- **The night has 20 lessons.** A new call takes one, even if it clashes. For three, a gibbon improvises a call that fits. The clock shows a time of day, from 5:00 a.m., and only lessons move it.
- **What's refused costs nothing, and one press spends its lessons once.** A double click, a double tap or a held Enter on Improvise counts once, since that button ignores presses for 0.9 seconds after it has been used. Presses a second or more apart each count.
- **A slow double tap neither sings nor improvises.** For 0.9 seconds after any button is clicked or tapped, a click or tap where that button was doesn't count on Sing at sunrise, Sing anyway or Improvise. That holds even if the first was itself ignored. It may still bring up the question before singing, which then stays. A click elsewhere, or a key, counts as usual.
- **Each morning has an opening word,** which both pairs start from and must keep. There are 14, which then repeat.
- **There are six neighboring pairs,** each better than the last. A win brings on the next, and a tie doesn't.
- **The ladder and the journal wait for the verdict.** Neither shows today's result during a concert or an encore.
- **There are four voices, and two different calls never sound alike,** whichever gibbons sing them. Kiri is reedy and Mali is fluty. All six neighboring pairs sing a fourth lower, with brassy beginnings and hollow endings. Two singers can have the same tune, as with B- and -F, and then the timbre tells them apart. Loudness and direction don't count as a difference.
- **A result that can be read is never lost or changed because its save's night is damaged.** The journal and the ladder are kept. If that morning hadn't been sung, it starts again from its own opening with 20 lessons, and otherwise the next one starts. The page says that only the night was lost.
- **Damage after the earlier mornings' results never costs those results,** even if the text is cut short. But if it can't be told whether or how the latest morning was sung, that morning starts again, and the page says that its night and any result were lost. So it may be sung twice, though its song stays in the songbook. A text that's cut exactly between two earlier results is taken to end there.
- **If an earlier result can't be read,** the season starts afresh, and the page says that. Whatever the damage, at the first move the old text is kept in the browser's storage, under `season.unread`. A tab that had read the game before the damage goes on with its own night, unless the save has a result that it lacks.
- **A result stands if the list grows after sunrise,** and the save is kept.
- **Tabs share one game.** A move is made on the newest save. But a tab changes only the morning or the practice that it was showing, and sings only the song that it was showing. Otherwise the press just brings it up to date.
- **If the storage is full,** the game goes on, with a warning. Once there's room, the next move saves all that's unsaved: the season, the songbook, the practice and Mute. If another tab has saved meanwhile, the two songbooks are merged, and that tab's results always stand. So do the calls that it has taught, unless this tab has sung that morning. Where its season or its practice replaces this tab's unsaved one, the page says so, and only this tab's best songs are kept.

### The songbook and practice

- **An opening's perfect score** is the most that any song from it can score in 20 lessons. Each build works it out from the list, and the page is given only the number. The night shows it, with the player's best. The search takes a second or two, and Stet notes that it's a slow constant. It fitted Stet's limit for one with 30% more words, but not with twice as many, and the build then stops and says so.
- **The songbook** lists the 14 openings in order, each with its perfect score, best and medal. Bronze takes half of the perfect score, silver three quarters and gold all of it, with no rounding. A best stands if the list grows, and its medal is worked out afresh.
- **Any song that's been sung counts,** won, lost or in practice, unless it scored 0. A result from before the songbook counts by its score, and has its song only if that morning is still showing. A tie is no new best, and keeps the earlier song, or supplies one if there was none.
- **A kept song** can be seen as a grid, and heard except during a concert. It stops when it's put away.
- **The songbook's Close button stays in view,** and its openings scroll above it.
- **A verdict** gives the perfect score, the song's medal, and whether it was a new best when it was sung. For a song that scored, two hints come below its buttons. One lists the unsung calls that would have fitted, including any that were set aside. The other names the call that alone kept out the most unsung calls. That's never one of the opening's two, and a tie goes to the call that was learned first.
- **The songbook and the hints wait for the verdict.** During a concert or an encore, the songbook leaves out that song, and shows the best that it had beaten.
- **An opening can be practiced** once it's been sung at a sunrise, but not while it's the opening of an unsung morning. A practice is a fresh night under the usual rules, with no neighbors, and counts only for the songbook. It never changes the morning, the journal or the ladder.
- **There's one practice at a time,** which outlasts a reload and which tabs share. Leaving or replacing it drops it, after a question if it's unsung and has used lessons. A tab drops only the practice that it was showing, as it was showing it.
- **The season, the songbook and the practice are saved apart,** so damage to one doesn't cost the others, and the page says what was lost. A damaged kept song costs just that song, and its score stands. Nothing is lost or said if that song has been beaten, or if its verdict is still showing, since the night then has it. But if a song is flawless and has some other score than the one beside it, either could be wrong, so both go. A practice is also dropped if damage to the season leaves its opening one that can't be practiced. If the season starts afresh, the songbook stays.

### Building on a song

- **Build on this song** is on each kept song, and on the verdict of a morning or a practice that scored. It starts a practice of that opening with exactly that song's calls, in the grid's order, and all 20 lessons. Calls that were set aside are left behind. Practice and Try again start from the bare opening.
- **A carried call is like any other.** For a tie in the hints, carried calls count as learned first: Kiri's in order, and then Mali's.
- **The button waits for the verdict.** During any concert or encore, and while its opening can't be practiced, a kept song's button is disabled, and the page says why.
- **A song is full at 22 calls,** counting the opening's two and any that clash, but none that are set aside. That's as many as one night can learn, so nothing beats the perfect score. While it's full, teaching and bringing back change nothing and cost nothing, and the page says to set a call aside first. Improvise is disabled, and the page says that the song is full in place of how many more would fit. Setting aside is never refused for this.
- **A full song's verdict** says that it was full, on a morning too, and its hints still list what would have fitted.
- **An older kept song with more calls** keeps its best and medal. It can be seen and heard, but not built on, and says why. A saved practice that sings more is dropped, and the page says that it was lost.
- **In other ways it's an ordinary practice.** Carried calls take no lessons, so leaving asks nothing until one has been used.

## The rules, and what's proved

These are proved for every input, apart from what's marked as only tested. The limits that they share come after the list.

- **The score** is the number of distinct words if every pairing is in the list, and otherwise 0. The count of silences is the number of pairings that aren't in it.
- **The clashes** that are found for a call are exactly the partner's calls that it makes no word with. The calls that are found to fit are exactly those that aren't being sung and would have no clash.
- **The neighbors** keep the opening, and every pairing of theirs is in the list. All of the openings are words.
- **The repertoire** has just the calls that are known and not set aside, once each, and they always include the opening's two. There are never more than 22, whatever move is made or save is read. A morning starts with just those two and 20 lessons.
- **What's typed** is read as a call exactly when, spaces at either end and case aside, it's that call's letters, alone or with one hyphen on the partner's side.
- **Teaching** adds that call for one lesson. Before sunrise, it's refused only if the call is known, the lessons have run out or the song is full.
- **Improvising** gives that gibbon a call that doesn't clash, for three lessons. Before sunrise, it's refused only if fewer are left, no new call fits or the song is full.
- **Setting aside and bringing back** are free, and change just that call. The opening's two can't be set aside. Before sunrise, setting aside is never refused, and bringing back only if the song is full.
- **A move that's refused changes nothing.**
- **No two calls have the same voice and notes,** in one pair or across the two, and any two singers' first overtones are over 6 dB apart. That one singer's different notes are far enough apart in pitch is only tested.
- **A tryout is complete.** A pairing's answer is scheduled if it's a word, and a silence if it isn't. A call that's tried out is paired with each of its partner's, in order, and its own whoop is scheduled even if it fits none.
- **The concert's program** has every pairing of both repertoires once, and no others. A pair's running score is the number of distinct words that it has sung, or 0 after a silence, and it ends at the pair's score.
- **Singing records** that morning's opening and neighbors, and the score that each pair's song reaches in the concert. The higher score wins.
- **Once the pair has sung, no move changes that morning,** and playing on never changes or loses a result. The next morning can't come before the pair has sung. It has a fresh night, and the next neighbors after a win, until the last pair.
- **A perfect score is exact.** The search finds a song with the opening's calls and at most 20 more, and no such song scores higher. Nor does the song of any morning or practice, whether or not it was built on another. That the page has the search's number for each of the 14 openings, and that 20 lessons can teach each of those songs, is only tested.
- **The advice** beside Sing at sunrise never urges on a song that has the perfect score, on a morning or in a practice, and calls no lesser song perfect. Its wording is only tested.
- **A medal** is bronze from exactly half of the perfect score, silver from three quarters and gold from all of it.
- **The hints.** The calls that would have fitted are exactly the unsung ones with no clash, and those that a call keeps out are exactly the unsung ones that clash with it alone. Both lists are alphabetical. The call that's most in the way is the sung one, apart from the opening's two, that keeps out the most, and a tie goes to the one that was learned first. None is named exactly when nothing is kept out.
- **Playing on never lowers a best.** When the songbook is brought up to date, each best is at least the score of every result and of the sung practice from its opening, and it rises only to one of those scores. Whether a verdict is a new best is only tested.
- **A kept song** starts with its opening and has the score beside it, which is checked as it's added. Adding a better song keeps that one, and adding a tie keeps the earlier one. That the song which is added is the one that was sung, and that it then stays until it's beaten, are only tested.
- **A practice** starts with 20 lessons, takes the same moves as a morning until it's sung, and records its song's score once. An opening can be practiced exactly when it's among the results and isn't the unsung morning's. Finding the unsung morning's opening is only tested.
- **Building on a song** starts a practice that sings exactly that song, in its order, and knows no other call. It has 20 lessons, and Kiri's calls count as learned before Mali's. Any song that a morning or a practice can have can be built on, and none of more than 22 calls can. That the button passes the song that's shown, and when it can be pressed, are only tested.
- **An unsaved season** is judged fit to replace a stored one only if it has all of that one's results, and always if it has more besides. Merging two songbooks gives each opening the higher of its two bests. That a move then saves them is only tested.
- **A saved songbook** that can be read is left alone, and any other is marked as having lost something. What's kept of it, and what the page says, are only tested.
- **A saved season** that can be read is left alone, unless its text has more results than were read, as when one's name is misspelled. Counting those is only tested. If its night is damaged but the text is still valid JSON, every result that can be read is kept, and the game goes to the first morning that has none. Keeping the results when the damage breaks the JSON or today's result, and saying what was lost, are only tested, with each kind of damage at every place.

The proofs stop here.

- They're about the answers that the rules give, and don't rule out a crash or a hang. None covers what the page draws, plays or saves, or which values it passes to the rules.
- "In the list" means that the lookup finds it. That the lookup has just the words of words.txt is only tested.
- Apart from that misspelled name, damage that leaves a save readable isn't noticed. A saved result, and a best that has no song, are taken on trust, even above the perfect score. So a damaged save can change or lose a result, or give a best that was never sung.
- If the list grows after sunrise, the result stands, though that morning's grids, scoreboard and encore are worked out afresh. The page says so if either score has changed.

A saved game is checked each time that it's read. Its night is damaged if it's missing or garbled, if its opening isn't a word or isn't being sung, if it knows a call twice or more calls than it carried and had time for, if it sings more than 22, if it's a morning's and has carried any, or if it has set aside a call that it doesn't know.

These are only tested.

- **The sound.** test/listen.mjs has Chromium render the built page's audio, and measures the samples. Each note has to be loud enough, on time and at the pitch in its drawing, and no two of the calls that it tries may sound alike, whichever pair sings them. A failed pairing has to be silent, and a concert has to have both songs without clipping. Another test compares all 26 letters in all four voices. "Alike" means within a semitone throughout, with first overtones within 6 dB, and no person's ear has confirmed that.
- **All that the page shows.** The night's grid, clash messages, score and lessons are compared with a plain model on generated moves. On every opening, the neighbors' score is compared with the words that they're heard to sing. A song that spells MOUSE twice checks that the scoreboard counts words and not pairings, so keep MOUE and MOUSSE in the list.
- That nothing on the page gives away a concert's ending.
- That practice never changes the morning, the journal or the ladder, whether or not it builds on a song. Its rules are never given the season to change, and tests compare the season's save before and after both kinds.
- What the page says of a full song, and that an older, longer one keeps its best.
- That the songbook's Close button stays in view, which is measured in Chromium at four sizes. The tables' colors have only been looked at.
- What the page does with a call that can't be read, and the concert's order and pace.
- Where a wide grid scrolls to, and that its corner stays empty, which are measured in Chromium at widths from 340 to 1280.
- That one press spends its lessons once, by mouse, finger or keyboard, and that a tap in another button's place neither sings nor improvises, which is tried in Chromium.
- Which word opens each morning, and which neighbors come first.
- That the neighbors learn more than the opening and get stronger, and that the best of them can be beaten from every opening.
- That "7 more would fit" and the hints count each call once.
- Saving, full storage, damaged saves, and two tabs on one game. Every control is pressed in a tab that hasn't heard of the other's moves.

## Known limits

- "Another tab had changed the game, so nothing was done" stays on the page if the next move sets a call aside, though that move is made.
- On a phone, a clash message can break its line between an ending and its hyphen.
- The list lacks some real words, such as WIGHT, SKANK, DUEL, FUEL and CRUEL, so they clash and cost a lesson.
- If the name `"score"` is damaged in a sung practice's save, the practice opens unsung, with no message.
- A saved score is trusted even above the perfect score. It then becomes a best that can't be beaten, and hides the real song.
- An older sung practice of over 22 calls keeps its best only through the songbook. If the older build failed to save the songbook, that best is lost with the practice.

## The code

The page and its tests are in site/src, and the script that listens to it is in test.

| Files | What they have |
|-|-|
| word_list, calls, repertoire, rehearsal, moves, season, openings | The rules |
| perfect, medals, hints, advice, songbook, practice | The rules of the songbook and of practice |
| improvising, neighbors | The search for calls that fit |
| whoop, duet | The notes of a call, and the order of a song |
| game, salvage, songbook_salvage, stage, speaker | The saved state, what's kept of a damaged one, what's being sung now, and Web Audio |
| scene, forest, outlines, couple, gibbon | The picture |
| app and the rest | The controls, grids and dialogs |

The page uses Stet's look, icons and dialogs, and extra/data_table for the journal and the songbook. The pairing grid is a plain table, because it has calls as headers on both axes, and no records to sort, filter or page. Clashes aren't toasts, because they have to stay until they're mended. There's no extra/undo, because a lesson can't be taken back, and a call that's set aside has its own button.
