#!/usr/bin/env node
// Listens to the built page: plays it in Chromium, and measures the samples that come out.
import assert from "node:assert/strict";
import { after, test } from "node:test";
import { openRecorder, rate } from "./support/recorder.mjs";

const { record, inPage, close } = await openRecorder();
after(close);

const click = name => inPage(async name => {
  const label = button => button.getAttribute("aria-label") ?? button.textContent;
  [...document.querySelectorAll("button")].find(button => label(button) === name).click();
  await wait(0);
}, name);

const teach = call => inPage(async call => {
  const field = document.getElementById(call.startsWith("-") ? "new-ending" : "new-beginning");
  field.value = call;
  field.dispatchEvent(new Event("input", { bubbles: true }));
  field.form.requestSubmit();
  await wait(0);
}, call);

// For each call on the page, the notes in its drawing, each as semitones at even steps.
async function drawnNotes() {
  const paths = await inPage(() => [...document.querySelectorAll(".call")]
    .map(tile => [tile.textContent, tile.querySelector("path").getAttribute("d")]));
  const semitones = stroke => stroke.split("L").map(point => 2 * (12 - point.split(" ")[1]));
  return new Map(paths.map(([call, path]) => [call, path.split("M").slice(1).map(semitones)]));
}

const between = (sound, fromMs, toMs) => sound.subarray(fromMs * rate / 1000, toMs * rate / 1000);
const peak = sound => sound.reduce((most, sample) => Math.max(most, Math.abs(sample)), 0);
const semitonesOf = hertz => 12 * Math.log2(hertz / 440);

// The pitch of the one cycle that's this far through a sound, and its first overtone in decibels.
function cycleAt(sound, fraction) {
  const risesAt = i => sound[i] <= 0 && sound[i + 1] > 0;
  const crossing = i => i + sound[i] / (sound[i] - sound[i + 1]);
  let from = Math.floor(fraction * sound.length), to = from + 1;
  while (from > 0 && !risesAt(from)) from--;
  while (to < sound.length && !risesAt(to)) to++;
  const period = crossing(to) - crossing(from), cycle = sound.subarray(from, to);
  const strength = harmonic => Math.hypot(...[Math.sin, Math.cos].map(wave =>
    cycle.reduce((sum, sample, i) => sum + sample * wave(2 * Math.PI * harmonic * i / period), 0)));
  return { pitch: semitonesOf(rate / period), overtone: 20 * Math.log10(strength(2) / strength(1)) };
}

// Checks that each note can be heard, and follows its drawing. Returns what it measured.
function expectWhoop(sound, call, notes, isNeighbors) {
  const keynote = semitonesOf(call.startsWith("-") ? 587.3 : 392) - (isNeighbors ? 5 : 0);
  assert.equal(notes.length, call.length - 1);
  return notes.flatMap((drawn, n) => {
    // All of the notes' points are spread evenly from the whoop's first sample to its last.
    const gap = sound.length / (notes.flat().length - 1), first = n * drawn.length;
    const note = sound.subarray(first * gap, (first + drawn.length - 1) * gap);
    assert(peak(note) > 0.2, `note ${n + 1} of ${call} is too faint, at ${peak(note)}`);
    return [4, 8, 12, 16, 20].map(step => {
      const cycle = cycleAt(note, step / (drawn.length - 1));
      const off = cycle.pitch - keynote - drawn[step];
      assert(Math.abs(off) < 0.5, `note ${n + 1} of ${call} is ${off} semitones off its drawing`);
      return cycle;
    });
  });
}

// Checks that a recording is just these turns, which are written as in "B- -AND", "CL- silence" or
// "B- -AND theirs". Returns what it measured of each call, under a name such as "B-" or "their B-".
async function expectSong(sound, turns) {
  const notes = await drawnNotes(), heard = new Map();
  let at = 0;
  const next = ms => between(sound, at, at += ms);
  const expectRest = ms => assert(peak(next(ms)) < 0.001, `no silence up to ${at} ms`);

  expectRest(20);
  for (const [index, turn] of turns.entries()) {
    const [beginning, answer, side] = turn.split(" ");
    for (const call of [beginning, answer]) {
      if (call === "silence") { expectRest(1100); continue; }
      const ms = (200 + 110 * (call.length - 1)) * (100 - 2 * index) / 100;
      const cycles = expectWhoop(next(ms), call, notes.get(call), side === "theirs");
      heard.set(side === "theirs" ? `their ${call}` : call, cycles);
    }
    expectRest(110);
  }
  assert(at < 1000 * sound.length / rate, "the recording is too short");
  expectRest(Infinity);
  return heard;
}

// Names each two calls that are alike, as README.md measures that.
function twinsIn(heard) {
  const areAlike = (a, b) => Math.abs(a.pitch - b.pitch) < 1 && Math.abs(a.overtone - b.overtone) < 6;
  return [...heard].flatMap(([call, cycles], i) => [...heard].slice(0, i)
    .filter(([, others]) => others.length === cycles.length)
    .filter(([, others]) => cycles.every((cycle, at) => areAlike(cycle, others[at])))
    .map(([other]) => `${other} and ${call}`));
}

function savedGame(beginning, ending) {
  const known = [{ part: "beginning", letters: beginning }, { part: "ending", letters: ending }];
  const night = { opening: { beginning, ending }, known, resting: [], minutes_left: 60 };
  return { earlier: [], night };
}

// Starts the concert, and ends it once each pair has sung the opening, which has this many letters.
async function singTheOpening(letters) {
  for (const button of ["Sing at sunrise", "Sing anyway"]) await click(button);
  await inPage(ms => wait(ms), 2 * (400 + 110 * letters) + 110);
  await click("Skip to the end");
}

test("each call is sung as it's drawn, and no two sound alike, whoever sings them", async () => {
  // Each letter is a call by itself, in all four voices, but for J and Q, which end no word.
  const words = `A-CE B-AND C-AB D-OG E-LF F-OX G-AS H-ILL I-NK J-AW K-EY L-IGHT M-OON N-OUGHT O-WL
    P-EAK Q-UIZ R-AIN S-QUID T-OP U-P V-AN W-AVE Y-AK Z-OO SE-A CA-B AR-C STRAN-D AC-E EL-F BA-G AS-H
    SK-I AR-K AL-L AR-M BA-N ZO-O CA-P CA-R GA-S CA-T FL-U RE-V CO-W BO-X BA-Y FE-Z AX-E`;
  const heard = new Map();
  for (const [beginning, ending] of words.split(/\s+/).map(word => word.split("-"))) {
    const saved = savedGame(beginning, ending), letters = beginning.length + ending.length;
    const sound = await record({ seconds: 3, saved }, () => singTheOpening(letters));
    const turn = `${beginning}- -${ending}`;
    for (const entry of await expectSong(sound, [turn, `${turn} theirs`])) heard.set(...entry);
  }

  assert.deepEqual(twinsIn(heard), []);
});

test("none of the Lars' calls sounds like Kiri's B-, or any other in the first concert", async () => {
  const sound = await record({ seconds: 10 }, async () => {
    await click("Mute");
    await teach("B-");
    for (const button of ["Mute", "Sing at sunrise", "Sing anyway"]) await click(button);
  });
  const heard = await expectSong(sound, [
    "ST- -AND", "ST- -AND theirs", "ST- -OW theirs",
    "B- -AND", "B- -AND theirs", "B- -OW theirs",
    "R- -AND theirs", "R- -OW theirs",
  ]);
  assert.deepEqual(twinsIn(heard), []);
});

async function teachAClash() {
  await click("Mute");
  await teach("-ING");
  await teach("CL-");
  await click("Mute");
}

test("a failed pairing leaves a silence, and then the song goes on", async () => {
  const sound = await record({ seconds: 4 }, async () => {
    await teachAClash();
    await click("Hear CL-");
  });
  await expectSong(sound, ["CL- silence", "CL- -ING"]);
});

async function singWithAClash() {
  await teachAClash();
  await click("Sing at sunrise");
  await click("Sing anyway");
}

test("the concert has both whole repertoires, with the neighbors' a fourth lower", async () => {
  await expectSong(await record({ seconds: 14 }, singWithAClash), [
    "ST- -AND", "ST- -ING", "ST- -AND theirs", "ST- -OW theirs",
    "CL- silence", "CL- -ING", "B- -AND theirs", "B- -OW theirs",
    "R- -AND theirs", "R- -OW theirs",
  ]);
});

test("the echo neither clips the sound nor fills a silence", async () => {
  const sound = await record({ seconds: 14, hasEcho: true }, singWithAClash);
  assert(0.2 < peak(sound) && peak(sound) < 1, `its peak is ${peak(sound)}`);

  // This is the second half of the silence after CL-.
  const echo = peak(between(sound, 5100, 5600));
  assert(0 < echo && echo < peak(sound) / 10, `the echo is at ${echo} of ${peak(sound)}`);
});

test("a muted page makes no sound", async () => {
  const sound = await record({ seconds: 2 }, async () => {
    for (let i = 0; i < 3; i++) await click("Mute");  // The second press starts the audio.
    await teach("B-");
  });
  assert.equal(peak(sound), 0);
});
