# Gibbon Duet at Sunrise

A word game that sings. Kiri sings beginnings, such as ST- and B-, and Mali answers with endings, such as -AND and -ING. Teach them calls so that every beginning makes a word with every ending. At sunrise they perform the whole repertoire against a neighboring pair's. The page synthesizes all of its sound, and draws its own forest.

It's written in Stet, whose pages are experimental. It has been tried only in Chromium.

    stet run --watch    # serves the page, with Node 22.15 or later
    stet test           # runs the tests, a few of them in Chromium
    stet prove          # proves the claims
    stet release        # writes the site to site/dist

## Playing

Type a call under either gibbon and press Enter. The grid shows every pairing, and a failed one is red. Give up either side of a clash, and press **Sing at sunrise** once you're ahead. Press any call to hear it. The game is saved in the browser.

The brief left these open, and the page decides them as follows.

- **The list** has about 3,700 words of one syllable, with no names and no added -S or -ED. It was written for this game without a dictionary, so it will have gaps. Add to it in site/src/words.txt, in order.
- **A call** is 1 to 5 letters, and may split a word anywhere.
- **A clashing call stays** until it's set aside, and the score is 0 meanwhile. Setting a call aside and bringing it back are free.
- **The night has 20 lessons.** A new call takes one, even if it clashes. For three, a gibbon improvises a call that fits. There's no real clock.
- **Each morning has an opening word,** which both pairs start from and must keep. There are 14, which then repeat.
- **There are six neighboring pairs,** each better than the last. A win brings on the next, and a tie doesn't.

## The rules, and what's proved

These are proved for every input.

- The score is the number of distinct words if every pairing is in the list, and otherwise 0.
- The clashes that are found for a call are exactly the partner's calls that it makes no word with.
- If the opening is in the list, so is every pairing of the neighbors'. An improvised call never clashes.
- No two calls have the same voice and notes.
- A pairing's answer is scheduled if it's a word, and a silence if it isn't.
- The concert's program has every pairing of both repertoires, and no others.
- The repertoire has just the calls that are known and not set aside, which always include the opening's two. No call is known twice, and each further one costs at least a lesson.
- Once the pair has sung, no move changes that morning's repertoire or result.

These are only tested.

- All that the page shows, including the clash messages, the grids and the scores, and that it hands the scheduled calls to the synthesizer.
- That different letters' notes become different pitch curves. The tests don't listen to the audio itself: one checks that Chromium accepts it.
- The concert's order, that no pairing is sung twice in it, and its running score.
- That the openings are words, that the neighbors get stronger, and that the best of them can be beaten from every opening.
- That the count of calls that would fit misses none.
- Who wins, who comes next, saving, and two tabs on one game.

## The code

It's all in site/src.

| Files | What they have |
|-|-|
| word_list, calls, repertoire, rehearsal, season, openings | The rules |
| improvising, neighbors | The search for calls that fit |
| whoop, duet | The notes of a call, and the order of a song |
| game, stage, speaker | The saved state, what's being sung now, and Web Audio |
| scene, forest, outlines, couple, gibbon | The picture |
| app and the rest | The controls, grids and dialogs |

The page uses Stet's look, icons and dialogs, and extra/data_table for the journal. The pairing grid is a plain table, because it has calls as headers on both axes, and no records to sort, filter or page. Clashes aren't toasts, because they have to stay until they're mended. There's no extra/undo, because a lesson can't be taken back, and a call that's set aside has its own button.
