# Reviews

## 2027-01-08, at 848d05d

I played the built page in Chromium, at desktop and phone sizes.

- About 1,000 random moves in two tabs, through 23 mornings with practices, building and reloads, matched a separate model's grids, scores, lessons, hints, bests and medals. A separate search gave the same 14 perfect scores, and test/listen.mjs passed.
- Double clicks, double taps and a held Enter on the buttons that spend lessons, sing or leave a night did no harm. Nor did odd text in the fields, a song of 1 by 72, or a season of 1,400 mornings. The page says so when its storage is full.
- I changed one character at a time in each of the three saves, and made moves in a tab that hadn't heard of another's. That found the bugs below. I found none in one tab with an undamaged save.

"The first song" is H-, B-, L-, R-, S-, -ACK, -AG, -AKE, -ASH, -OW and -ANK, with -ANK set aside. Each case starts from a new game.

### Bugs, worst first

1. **Damage at the end of an unsung night loses the whole season.**
   - Input: sing the first song, go on to morning 2, and teach B-. In the stored `season`, change the final `57}}` to `57x}`, and reload. Replacing the whole night, so that the text ends `"night":garbage}`, does the same.
   - Right answer: morning 2 starts again, and the journal keeps its win. The results are intact and the text isn't cut short, and README.md says "A result that can be read is never lost or changed because its save's night is damaged". An `x` anywhere earlier in that night does keep the win.
   - Seen: morning 1 against the Lars, an empty journal, and "Your saved game couldn’t be read, so this is a new one."
2. **One damaged letter erases today's result with no warning, and the morning can be sung twice.**
   - Input: sing the first song. In the stored `season`, change `"today"` to `"todax"`, and reload. Any of its five letters will do.
   - Right answer: the 36 to 6 stands, or else the page says that it was lost. README.md says that results which can't be read are reported, and that the page says what damage has cost.
   - Seen: morning 1 is unsung, with 9 lessons left, an empty journal and no message. Teaching -ATE and singing records morning 1 as 42 to 6. In the same way, damage to `"score"` in a sung `practice` reopens it with no message.
3. **The page says that nothing was done, after a move that was made.** This one is small.
   - Input: teach the first song, and open a second tab that doesn't hear of the first's moves (I blocked its storage events). Teach -AY in the first. In the second, press Sing at sunrise, which rightly just catches it up, and then set H- aside.
   - Right answer: the message about the other tab goes, since this move worked.
   - Seen: the score falls from 42 to 35, and the page still says "Another tab had changed the game, so nothing was done."

### Known gaps, for the owner to decide

- **A wrong score in a saved result becomes a best that can't be beaten, and hides the real song.** README.md says that results are taken on trust. Sing the first song, change `"ours":36` to `"ours":96` in `season`, and reload. The verdict says "Gold 96 out of a perfect 72", and blames a change in the word list. From then on the songbook has 96 and "Not kept" for STAND, so the song of 36 can't be seen, heard or built on. Should a score above perfect count as damage?
- **The page offers a call that it then refuses.** This is README.md's open question. STAND's gold verdict says that -UNG would have fitted. Building on it shows "1 more would fit" and an enabled Improvise, but both teaching -UNG and improvising are refused as beating the perfect score.
- **Building makes gold possible with no puzzle.** Sing the bare STAND, and build on it four times, each time typing the next 20 endings from the verdict's hints. The scores are 21, 41, 61 and 72, which is gold with ST- as Kiri's only call. Should that earn the same medal as a perfect song in 20 lessons?

## 2027-01-08, at 28cab0d

A second review of the same code, in Chromium, where the first hadn't looked. Its three bugs and three gaps are still open. I found two small bugs, and no wrong score, hint or medal.

- **Saves.** Games made by the builds at 9c9fa5e and c8874c2 opened whole, with a practice. README.md's steps for adding words worked, and results and bests stood in the longer list's build. The page coped with storage that was blocked or cleared under it, and caught up with another tab after Back.
- **Sound.** Eight whole concerts of 51 to 72 words, with the echo, didn't clip at 44.1 or 48 kHz. Nor did tapping a call eight times a second. The game plays without Web Audio.
- **Controls.** I tried the keyboard's focus through a morning and a practice, very fast typing, a word still being composed by an input method, the journal's sorting and pages, the songbook open as a concert ended, and screens down to 320 wide and on their side. At four sizes, I mapped which button takes the place of one that's pressed, and tried real double presses on the worst.

"The first song" is as above, and each case starts from a new game.

### Bugs, worst first

1. **A morning urges a higher score on a song that's already perfect.** This one is small.
   - Input: sing two mornings with no lessons. On morning 3, SWING, teach B-, S-, -AG, -ALE, -ANK, -ASH, -AT, -AY, -EAR, -EAT, -EEP, -ELL, -ILL, -OON, -ORE, -OT, -UM and -UNG. That's 51, with 2 lessons left.
   - Right answer: no advice to go on, since no song can score more. A practice has "This song is perfect, so sing it." for this.
   - Seen: "You’re ahead. Sing now, or go on for a higher score.", on the same page as "A perfect song from SWING scores 51."
2. **On a phone, a clash message cuts an ending off from its hyphen.** This one is only a matter of looks.
   - Input: at 390 by 844, teach the first song, and then CL-.
   - Right answer: -OW stays in one piece, as calls do in the verdict's hints. The hyphen is what shows whose call it is.
   - Seen: one line is "CL- clashes with -AND, -AG, -AKE and -", and the next starts "OW: CLAND". It happened in 16 of 30 such clashes, at widths of 360, 390 and 412.

### Known gaps, for the owner to decide

- **A slow double tap can sing the morning, or spend three lessons.** Stet drops a second press on a different button for only half a second, where README.md gives Improvise 0.9. At 390 by 844, teach the first song, and tap the lower half of Bring back -ANK twice, 0.6 seconds apart. The second tap lands on Sing at sunrise, and the morning is sung with 9 lessons left and no question. Or sing the first song, and tap Next morning in the same way: Mali improvises, and morning 2 has 17 lessons. Taps 0.35 seconds apart did no harm. Should these two buttons, whose work can't be undone, wait longer?
- **A result that couldn't be saved stays unsaved during a practice, even once there's room.** Teach the first song, fill the site's storage, and sing. Dismiss "Your changes couldn't be saved on this device", and free the storage. Build on the song, and teach -ANK, -ATE and -AY, which brings no new warning. Reload: morning 1 is unsung again, and "Your saved practice was lost", though the songbook has the 36. Is the one warning enough?
- **Real words cost a lesson as clashes.** README.md says that the list will have gaps. On morning 2, W- clashes with the opening, as "WIGHT isn’t in the word list". SKANK and DUEL are clashes too, and words.txt also lacks DWEEB, DRECK, PRAT, OHM, YIKES, FUEL and CRUEL. I found few such words, and some could be heard as two syllables. Adding words can take away a gold, as README.md allows, so it's best done early.
