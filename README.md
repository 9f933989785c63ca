# Gibbon Duet at Sunrise

This is a word game that sings. One gibbon, Kiri, sings beginnings such as ST- and B-, and the other, Mali, answers with endings such as -AND and -ING. You teach them these calls so that every beginning makes a word with every ending. At sunrise they perform their whole song against a neighboring pair's. The page synthesizes all of its sound, and saves the game in the browser.

## Starting it

You need Stet, and Node 22.15 or later. Run this in the project's folder, and open http://127.0.0.1:8080.

    stet run --watch

Stet's pages are experimental, and this one has been tried only in Chromium.

## Your first morning

The song starts from the word STAND, and your neighbors, the Lars, have 6 words to beat.

1. Type `B` in Kiri's field and press Enter. The grid gains BAND, and your score is 2.
2. Type `ING` for Mali. That adds STING and BING, so the score is 4.
3. Type `CL` for Kiri. The page says "CL- clashes with -AND: CLAND isn’t in the word list." That pairing is red, and the score is 0.
4. Press **Give up CL-**, and the score is 4 again.
5. Type `S` and then `R` for Kiri. The score is 8, with 15 lessons left.
6. Press **Sing at sunrise**. After the concert, the page says "You outsang the Lars!"

From there, **Next morning** brings a new word and better neighbors, and **Build on this song** lets you practice with the song that you have. The **Songbook** keeps your best songs and medals. You can press any call to hear it.

## What is proved

Stet proves these parts of [the rules](#the-rules) for every input.

- **Scores and clashes are right.** The score, the count of silences, a call's clashes and the calls that would fit are exactly what the word list makes them.
- **The neighbors play fair.** They keep the opening and sing only words, and every opening is a word.
- **Moves do just what the rules say.** That covers reading what's typed, teaching, improvising, setting aside and bringing back, on a morning or in a practice. A move that the rules allow is always made. Any other changes nothing, and is refused for a reason that's true.
- **A song stays well formed,** whatever move is made or save is read. It has just the calls that are known and not set aside, once each, including the opening's and never more than the limit.
- **Nothing is left unsung.** A concert has each pairing of both songs once, and no others, and its running scores end at the recorded ones. A call that's tried out is paired with each of its partner's in order, and gets its own whoop even if it fits none. An answer is scheduled for each word, and a silence for any other pairing.
- **No two calls have the same voice and notes,** and any two singers' first overtones are over 6 dB apart. That one singer's notes are far enough apart in pitch is only tested.
- **Results last.** Singing records the morning's opening, neighbors and scores, and the higher score wins. After that no move changes the morning, and playing on never changes or loses a result. The next morning waits for this one's song, and has a fresh night, with the next neighbors after a win.
- **A perfect score is exact.** The search finds a song that reaches it, and no morning or practice can beat it. The advice never urges on a perfect song, and calls no lesser song perfect.
- **Medals and hints are right.** Each medal starts at exactly its share of the perfect score, and the hints name exactly the calls that their rules describe.
- **Playing on never lowers a best.** When the songbook is brought up to date, every score that was sung counts, and a best rises only to such a score. Adding a better song keeps it, and adding a tie keeps the earlier one. That a kept song has its opening and its score is checked each time that one is added.
- **A practice** starts as the rules say, whether it's bare or built on a song, and records its score once. An opening can be practiced exactly when the rules allow it. Any song that a night can have can be built on, and none that's over the limit can.
- **An unsaved season** is judged fit to replace a stored one only if it has all of that one's results, and always if it has more. Merging two songbooks keeps each opening's higher best.
- **A save that can be read is left alone,** unless a season's text has more results than were read. A songbook that can't be read is marked as having lost something. If only a season's night is damaged, and the text is still JSON, every result is kept and the game goes to the first morning that has none.

The proofs are about the answers that the rules give. They don't rule out a crash or a hang, and they don't cover what the page draws, plays or saves, or which values it passes to the rules.

## What is only tested

- **The sound is measured in Chromium** by test/listen.mjs. Each note has to be loud enough, on time and at the pitch in its drawing, and a failed pairing has to be silent. A concert has to have both songs without clipping. No two of the calls that it tries may sound alike, and another test compares all 26 letters in all four voices. Calls are alike if they're within a semitone throughout, with first overtones within 6 dB. No person's ear has confirmed that.
- **All that the page shows and says is only tested,** including the example above. The night's grid, clashes, score and lessons are compared with a plain model on generated moves. Other tests cover the concert's order and pace, that nothing gives away its ending, and that "7 more would fit" and the hints count each call once.
- **Layout and presses are tried in Chromium,** at widths from 340 to 1280, and by mouse, finger and keyboard. The tables' colors have only been looked at.
- **The word list and the openings are only tested.** The lookup has just the words of words.txt, the page has each opening's perfect score, and a night's lessons can teach that song. Tests also check which word opens each morning, that the Lars come first, that the neighbors get stronger, and that the best of them can be beaten from every opening.
- **What feeds the songbook and practice is only tested.** That means that the song which is kept is the one that was sung and stays until it's beaten, and whether a verdict is a new best. It also means finding the unsung morning's opening, which song Build on this song passes and when it can be pressed, and that practice leaves the season alone.
- **Saving, full storage, two tabs and all other damage are only tested,** as is counting the results in a text. Each kind of damage is tried at every place after a season's earlier results, and every control is pressed in a tab that hasn't heard of another's moves.

## The rules

### The night

- The score is the number of distinct words that the song's pairings spell, or 0 if any pairing isn't in the list. The list has about 3,700 words of one syllable, with no names and no added -S or -ED.
- A call is 1 to 5 letters, and may split a word anywhere. Case and spaces at either end don't matter, and it may have one hyphen, which has to face the partner. Anything else is refused and stays in its field. If the other field would have read it, the page says whose call it is.
- The night starts with the two calls of its opening word, and has 20 lessons. Teaching a new call takes one, even if it clashes. For three, a gibbon improvises a new call that fits, if there is one. The clock shows a time of day from 5:00 a.m., and only lessons move it.
- Whatever is refused, such as a call that's already known, costs nothing.
- A clashing call stays until it's set aside. Setting a call aside and bringing it back are free, but the opening's two can't be set aside.
- A song is full at 22 calls, which is as many as one night can learn. That counts the opening's two and any that clash, but none that are set aside. While it's full, the page says so in place of how many more would fit, and Improvise is disabled. Teaching and bringing back are refused, and the page says to set a call aside first, which is never refused.
- One press counts once. Improvise ignores a held Enter, and any press for 0.9 seconds after it has been used. And for 0.9 seconds after any button is clicked or tapped, even in vain, a click or tap where it was doesn't count on Sing at sunrise, Sing anyway or Improvise. That tap may still bring up the question before singing, which then stays.

### Sunrise

- Both pairs start from the morning's opening word, and must keep it. There are 14 openings, which then repeat.
- There are six neighboring pairs, each better than the last. The higher score wins. A win brings on the next pair, until the last, and a tie doesn't. The next morning can't come until this one has been sung, and a night that's been sung can't be changed.
- During a concert or an encore, each pair's score counts the distinct words so far, or is 0 after a silence. The ladder, the journal and the hints wait for the verdict. So does the songbook, which leaves out that song and shows the best that it had beaten.
- A verdict gives the perfect score, the song's medal, whether it was a new best when it was sung, and whether it was full.
- A song that scored gets two hints below the verdict's buttons, even if it was full. One lists the unsung calls that would have fitted, including any that were set aside. The other names the call that alone kept out the most unsung calls, if any did. That's never one of the opening's two, and a tie goes to the call that was learned first. The lists are alphabetical.
- If the word list grows, results and bests stand, but medals, grids, the scoreboard and encores are worked out afresh. A verdict says so if a score has changed.

### Sound and scrolling

- There are four voices, and two different calls never sound alike. Kiri is reedy and Mali is fluty. The neighbors all sing a fourth lower, with brassy beginnings and hollow endings. If two singers have the same tune, as with B- and -F, the timbre tells them apart. Loudness and direction don't count as a difference.
- An ending that fits no beginning is first sung alone when it's tried out, so that it can be heard.
- A wide grid scrolls sideways to a call that's taught, improvised or brought back. It goes to that call's first red pairing, or else to its column if it's an ending. In a concert, or while a kept song plays, each grid follows the pairing that's being sung. The beginnings stay in view, the corner above them stays empty, and neither the page nor the keyboard's focus moves.

### The songbook

- An opening's perfect score is the most that any song from it can score in 20 lessons. The night shows it, with the player's best.
- The songbook lists the openings in order, each with its perfect score, best and medal, and they scroll above a Close button that stays in view. Bronze takes half of the perfect score, silver three quarters and gold all of it, with no rounding.
- Any song that scored counts, whether it won, lost or was a practice. A tie is no new best, and keeps the earlier song, or supplies one if there was none. A result from before the songbook counts by its score, and has its song only if that morning is still showing.
- A kept song can be seen as a grid, and heard except during a concert. It stops when it's put away.

### Practice

- An opening can be practiced from the songbook once it's been sung at a sunrise, but not while it's the opening of an unsung morning. A practice is a fresh night with no neighbors. It counts only for the songbook, and never changes the morning, the journal or the ladder.
- There's one practice at a time, which outlasts a reload. Leaving or replacing it drops it, after a question if it's unsung and has used lessons.
- Practice and Try again start from the bare opening. Build on this song is on each kept song, and on any verdict that scored. It starts with all 20 lessons and exactly that song's calls, in the grid's order, without those that were set aside. They count as learned first, with Kiri's before Mali's.
- A kept song can't be built on during a concert or an encore, while its opening can't be practiced, or if it's an older one of over 22 calls. Its button is then disabled, and the page says why. Such an older song keeps its best and medal, and can still be seen and heard.

### Tabs and full storage

- Tabs share one game, and a move is made on the newest save. But a tab changes only the morning or the practice that it was showing. It sings a song, or drops a practice, only as it was showing it. Any other press just brings it up to date.
- If the storage is full, the game goes on, with a warning. Once there's room, the next move saves the season, the songbook, the practice and Mute. If another tab has saved meanwhile, the two songbooks are merged, and that tab's results always stand. So do the calls that it has taught, unless this tab has sung that morning. Where its season or practice replaces this tab's unsaved one, the page says so, and only this tab's best songs are kept.

### Damaged saves

The season, the songbook and the practice are saved apart, so damage to one doesn't cost the others, and the page says what was lost. Each is checked whenever it's read. A night is damaged if it's missing or garbled, or if its opening isn't a word or isn't being sung. It's also damaged if it knows a call twice, knows more calls than it carried and had time for, sings more than 22, has set aside a call that it doesn't know, or is a morning's and has carried any.

- A damaged season keeps as much as it can be sure of, and the first move copies its old text to `season.unread` in the browser's storage. A tab that had read the game before the damage goes on with its own night, unless the save has a result that it lacks. Otherwise, what's lost depends on where the damage is.
  - If it's only in the night, every result is kept. An unsung morning starts again from its own opening, and a sung one gives way to the next.
  - If it can't be told whether or how the latest morning was sung, as when the text is cut short or the name `"today"` is misspelled, the earlier results are kept. That morning starts again, so it may be sung twice, though its song stays in the songbook. A text that's cut exactly between two results is taken to end there.
  - If an earlier result can't be read, the season starts afresh.
- A damaged kept song costs just that song, and its score stands. Nothing is lost or said if that song has been beaten, or if its verdict is still showing. But if a song is flawless and has some other score than the one beside it, either could be wrong, so both go.
- A practice is dropped if it's damaged, as an older one that sings over 22 calls is taken to be, or if damage to the season leaves its opening one that can't be practiced.

## Known limits

- "Another tab had changed the game, so nothing was done" stays on the page if the next move sets a call aside, though that move is made.
- On a phone, a clash message can break its line between an ending and its hyphen.
- The list was written without a dictionary, and lacks some real words, such as WIGHT, SKANK, DUEL, FUEL and CRUEL. They clash, and cost a lesson.
- Most damage that leaves a save readable isn't noticed, so it can change or lose a result. If the name `"score"` is damaged in a sung practice, that opens unsung, with no message.
- A saved result, or a best that has no song, is trusted even above the perfect score. It's then a best that can't be beaten, and hides the real song.
- An older sung practice of over 22 calls keeps its best only through the songbook. If the older build failed to save the songbook, that best goes with the practice.

## The code

    stet test              # runs the tests, a few of them in Chromium
    stet test --scripts    # also listens to the built page, in `chromium` or CHROME_PATH
    stet prove             # proves the claims
    stet release           # writes the site to site/dist

The code has some words of its own. Its *rehearsal* is the page's night, a *duel* is a result, the *rivals* are the neighbors, and a call that's *resting* is set aside.

The page is in site/src. Each name below is a .stet file, and may have a .tests file and a .css file beside it.

| Files | What they have |
|-|-|
| word_list, calls, repertoire, rehearsal, moves, season, openings | The rules of a night and of the season |
| improvising, neighbors | The search for calls that fit, and the neighbors' songs |
| perfect, medals, hints, advice, songbook, practice | The rules of the songbook and of practice |
| player, changes, commentary | What each press does, the change that it asks for, and the remark that follows |
| game | The game as the page shows it |
| saves, saved_season, saved_songbook, saved_practice | The three saves, and how they keep up with other tabs and full storage |
| salvage, songbook_salvage, losses | What's kept of a damaged save, and what's said to be lost |
| whoop, duet, stage, speaker | The notes of a call, the order of a song, what's being sung now, and Web Audio |
| scene, forest, outlines, couple, gibbon | The picture |
| app, scoreboard, practice_bar, pairing_grid, sonogram, singers | The page's frame, its grids, and the names of the gibbons and their calls |
| night, target, lesson_form, remarks, sunrise, appraisal | The controls before sunrise, and the verdict after it |
| help, journal, songbook_sheet | The dialogs, and the ladder |
| grid_scrolling, stray_presses | Scrolling a wide grid, and ignoring the second half of a double press |

Tests that span several files are in building.tests, damage.tests, two_tabs.tests and unsaved.tests, and what tests share is in helpers.tests and save_helpers.tests.

The page uses Stet's look, icons and dialogs, and extra/data_table for the journal and the songbook. The pairing grid is a plain table, because it has calls as headers on both axes, and no records to sort, filter or page. Clashes aren't toasts, because they have to stay until they're mended. There's no extra/undo, because a lesson can't be taken back, and a call that's set aside has its own button.

### Adding words

Add them to site/src/words.txt, in order, and then run this.

    stet accept site/src/app.stet site/src/rehearsal.Rehearsal:same site/src/practice.Practice:same site/src/songbook.Songbook:same

That vouches that you've removed no word that a saved game may have as its opening, or in a song that's been sung. Tests that name a perfect score or a hint may then need the new one. Keep MOUE and MOUSSE, which a test uses to spell MOUSE twice.

Each build works out the perfect scores from the list, and gives the page only the numbers. That takes a second or two, and Stet notes that it's a slow constant. The search fitted Stet's limit with 30% more words, but not with twice as many, and the build then stops and says so.
