#!/usr/bin/env node
// Listens to the samples that the built page makes in Chromium. Stet's page tests can't hear Web
// Audio, so they stop at the Speaker port.
import assert from "node:assert/strict";
import { after, test } from "node:test";
import { openSite, until } from "./support/chromium.mjs";
import { eavesdrop, lastHeard } from "./support/ear.mjs";
import { level, rumble, tones } from "./support/spectrum.mjs";

const design = {
  stock: [9000],
  test_length: 400,
  test_hertz: 880,
  scale: "major",
  mood: "radiant",
  size: 15,
  count: 8,
};

const hertzOf = length => design.test_hertz * (design.test_length / length) ** 2;

const site = await openSite(process.env.SITE);
after(() => site.close());

test("a first click makes the loudspeaker ring at the plan's pitch", async t => {
  const tab = await site.openTab(eavesdrop, design);
  t.after(tab.close);
  await tab.click("Ring A4");
  await until("an AudioContext", () => tab.run(() => "ear" in window));
  await until("the pitch of 566 mm", async () => {
    const { samples, rate } = await tab.run(lastHeard);

    // The note itself is half a hertz higher.
    return level(samples) > 0.01 && Math.abs(tones(samples, rate)[0] - hertzOf(566)) < 0.1;
  });
});

// The other tests give the page a context that renders into a buffer, so that each press falls at
// an exact moment of the recording, however busy the machine is. A recording lasts 5.5 seconds.
const recording = { numberOfChannels: 2, length: 2 ** 18, sampleRate: 48_000 };

function useRecorder(design, recording) {
  localStorage.design = JSON.stringify(design);
  window.recorder = new OfflineAudioContext(recording);

  // It's stopped for each press, which the page mustn't take for a pause.
  Object.defineProperty(recorder, "state", { value: "running" });
  window.AudioContext = function () { return recorder; };
}

// Each press is a time in seconds, and then the labels of the buttons to click.
async function record(design, ...presses) {
  const tab = await site.openTab(useRecorder, design, recording);
  await tab.run(times => {
    window.pauses = times.map(time => recorder.suspend(time));
    window.rendered = recorder.startRendering();
  }, presses.map(([time]) => time));

  for (const [, ...labels] of presses) {
    await tab.run(() => pauses.shift());
    for (const label of labels) await tab.click(label);
    await tab.run(() => recorder.resume());
  }

  const sides = await tab.run(async () => {
    const buffer = await rendered;
    return [0, 1].map(side => new Uint8Array(buffer.getChannelData(side).buffer).toBase64());
  });
  await tab.close();
  const [left, right] = sides.map(side => new Float32Array(Buffer.from(side, "base64").buffer));
  return { left, right, both: left.map((sample, i) => (sample + right[i]) / 2) };
}

function levelBetween(samples, from, to) {
  return level(samples.slice(from * recording.sampleRate, to * recording.sampleRate));
}

function assertBetween(low, actual, high) {
  assert.ok(low <= actual && actual <= high, `${actual} isn't between ${low} and ${high}`);
}

const lengths = { A4: 566, "C♯5": 504, E5: 462, A5: 400, "C♯6": 356, E6: 327, "F♯6": 308, A6: 283 };

for (const [note, length] of Object.entries(lengths)) {
  test(`${note} has the pitch of ${length} mm, a free bar's overtones and no others`, async () => {
    const { both } = await record(design, [0, `Ring ${note}`]);
    const heard = tones(both, recording.sampleRate);
    const ratios = [1, 2.756, 5.404, 8.933, 13.344];
    const expected = ratios.map(ratio => ratio * hertzOf(length)).filter(hertz => hertz <= 16_000);
    assert.equal(heard.length, expected.length, `heard ${heard}`);
    expected.forEach((hertz, i) => assertBetween(hertz - 0.02, heard[i], hertz + 0.02));
  });
}

test("a tube that's measured and then trimmed has the pitch of its own measurement", async () => {
  const entries = [{ sawn: [69, 0, 580] }, { measured: [69, 425] }, { trimmed: [69, 572] }];
  const job = { notes: [69, 73, 76, 81, 85, 88, 90, 93], entries };
  const { both } = await record({ ...design, job }, [0, "Hear A4"]);
  const hertz = 425 * (580 / 572) ** 2;
  assertBetween(hertz - 0.02, tones(both, recording.sampleRate)[0], hertz + 0.02);
});

for (const [metal, fade] of [["aluminum", 2.6], ["copper", 1.3], ["brass", 2.1], ["steel", 1.8]]) {
  test(`${metal} sounds as soon as it's struck, and falls to 37% in ${fade} seconds`, async () => {
    const { both } = await record({ ...design, metal }, [0, "Ring A4"]);
    assertBetween(0.03, levelBetween(both, 0, 0.1), 0.3);

    // By two seconds the overtones have almost gone.
    const remaining = levelBetween(both, 2 + fade, 2.5 + fade) / levelBetween(both, 2, 2.5);
    assertBetween(0.36, remaining, 0.38);
  });
}

test("a tube is heard from the side that it hangs on", async () => {
  const four = { ...design, count: 4 };
  const [east, west] = [await record(four, [0, "Ring E5"]), await record(four, [0, "Ring A5"])];
  assert.ok(level(east.right) > 2 * level(east.left));
  assert.ok(level(west.left) > 2 * level(west.right));
});

test("all eight tubes at once don't clip", async () => {
  const labels = Object.keys(lengths).map(note => `Ring ${note}`);
  const { left, right } = await record(design, [1, ...labels]);
  assertBetween(0.3, [...left, ...right].reduce((peak, it) => Math.max(peak, Math.abs(it)), 0), 1);
});

test("Hush silences the wind and the tubes, and a tube still rings afterward", async () => {
  const presses = [[0, "Hear it in the breeze", "Ring A4"], [1, "Hush"], [3.5, "Ring A5"]];
  const { both } = await record(design, ...presses);
  assert.ok(levelBetween(both, 0.5, 1) > 0.03);
  assertBetween(0, levelBetween(both, 3, 3.5), 0.00001);
  assertBetween(0.03, levelBetween(both, 3.5, 4), 0.3);
});

test("the breeze adds a soft wind, far below the tubes' pitches", async () => {
  const smallest = { ...design, size: 0 };
  const rumbleOf = async label => rumble((await record(smallest, [0, label])).both);
  assertBetween(0, await rumbleOf("Ring C6"), 0.0001);
  assertBetween(0.0005, await rumbleOf("Hear it in the breeze"), 0.01);
});
