#!/usr/bin/env node
// Listens to the built page, since the page tests stop at the Speaker port.
// A tune begins 0.1 seconds after Play.
import assert from "node:assert/strict";
import { after, test } from "node:test";
import { launch } from "./support/chromium.mjs";
import { record, sampleRate } from "./support/recorder.mjs";

const browser = await launch(process.env.SITE);
after(() => browser.close());

const hertz = {
  C3: 130.81, D3: 146.83, E3: 164.81, F3: 174.61, G3: 196.0, A3: 220.0, B3: 246.94,
  C4: 261.63, D4: 293.66, E4: 329.63, F4: 349.23,
};

// These are parts of the loudest that a speaker can play.
const audible = 0.01;
const silent = 0.001;

const during = (sound, from, to) => sound.slice(from * sampleRate, to * sampleRate);
const peak = (sound) => sound.reduce((most, sample) => Math.max(most, Math.abs(sample)), 0);

// The amplitude at one frequency, through a Hann window.
function amplitude(sound, frequency) {
  let real = 0, imaginary = 0;
  for (const [at, sample] of sound.entries()) {
    const weighted = sample * (1 - Math.cos((2 * Math.PI * at) / sound.length));
    const angle = (2 * Math.PI * frequency * at) / sampleRate;
    real += weighted * Math.cos(angle);
    imaginary += weighted * Math.sin(angle);
  }
  return (2 * Math.hypot(real, imaginary)) / sound.length;
}

// Names the notes that sound in the fifth of a second from each of these times.
function heard(sound, times) {
  return times.map((time) => {
    const part = during(sound, time, time + 0.2);
    assert.ok(part.length > 0, `the recording ends before ${time} s`);
    if (peak(part) < silent) return "silence";
    return Object.keys(hertz).filter((name) => amplitude(part, hertz[name]) > audible).join(" ");
  });
}

test("each note sounds in its turn, a rest is silent, and the tune loops", async () => {
  const sound = await record(browser, "4/4 tempo=120 C4:4 D4:4 E4:4 r:4", ["Play", 2.5], 2.5);
  assert.equal(peak(during(sound, 0, 0.09)), 0);
  assert.deepEqual(heard(sound, [0.3, 0.8, 1.3, 1.8, 2.3]), ["C4", "D4", "E4", "silence", "C4"]);
});

test("the lowest note, concert A and the highest are in tune", async () => {
  for (const [note, expected] of [["C3", 130.81], ["A4", 440], ["B6", 1975.53]]) {
    const sound = await record(browser, `4/4 tempo=120 ${note}:1`, ["Play", 2], 2);
    const strength = amplitude(sound, expected);
    assert.ok(strength > 10 * audible, `${note} is too faint`);

    // These are five cents flat, five cents sharp, an octave down and two overtones.
    for (const ratio of [0.997, 1.003, 0.5, 2, 3]) {
      assert.ok(strength > amplitude(sound, expected * ratio), `${note} is off by ${ratio}`);
    }
  }
});

test("a chord and its bass sound, more softly than the melody", async () => {
  const sound = await record(browser, "4/4 tempo=120 (C) D4:1", ["Play", 1], 1);
  assert.deepEqual(heard(sound, [0.6]), ["C3 E3 G3 C4 D4"]);
  for (const name of ["C3", "E3", "G3", "C4"]) {
    assert.ok(amplitude(sound, hertz[name]) < amplitude(sound, hertz.D4), `${name} is too loud`);
  }
});

test("a floating note's echo sounds beside the note that covers it", async () => {
  const steps = ["Raise the water", "Echo floating notes", "Play", 1];
  const sound = await record(browser, "4/4 tempo=120 C4:4 D4:4 E4:2", steps, 1);
  assert.deepEqual(heard(sound, [0.3, 0.65]), ["C4", "C4 D4"]);
});

test("a note that floats off while it's sounding is cut short", async () => {
  const steps = ["Play", 1.7, "Raise the water", 1];
  const sound = await record(browser, "4/4 tempo=40 C4:4 D4:4 E4:2", steps, 2.7);
  assert.deepEqual(heard(sound, [1.7, 2.3]), ["D4", "C4"]);
});

test("a chord that comes back as the water falls doesn't sound on top of the last", async () => {
  const steps = ["Raise the water", "Play", 0.4, "Lower the water", 1.6];
  const sound = await record(browser, "4/4 tempo=60 (C) C4:4 (G) D4:4 (Am) E4:2", steps, 2);
  assert.deepEqual(heard(sound, [1.6]), ["G3 B3 D4"]);
});

test("Stop silences the notes that are held, and Play sounds again", async () => {
  const steps = ["Play", 0.6, "Stop", 0.6, "Play the chords", "Play", 0.8];
  const sound = await record(browser, "4/4 tempo=60 (C) D4:1", steps, 2);
  assert.deepEqual(heard(sound, [0.35, 0.9, 1.6]), ["C3 E3 G3 C4 D4", "silence", "D4"]);
});

test("the fastest notes, over the fullest chords and with echoes, don't clip", async () => {
  const tune = "4/4 tempo=180" + " (G7) G3:16 A3:16 B3:16 G3:16".repeat(4);
  const sound = await record(browser, tune, ["Raise the water", "Echo floating notes", "Play", 2], 2);
  assert.ok(0.3 < peak(sound) && peak(sound) < 1, `the peak is ${peak(sound)}`);
});
