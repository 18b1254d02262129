#!/usr/bin/env node
// Pauses the built page's live audio in Chromium, and listens to what comes back.
import assert from "node:assert/strict";
import { describe, test } from "node:test";
import { setTimeout as sleep } from "node:timers/promises";
import { openSite, until } from "./support/chromium.mjs";
import { eavesdrop, lastHeard, pause } from "./support/ear.mjs";
import { level, levelAt, tones } from "./support/spectrum.mjs";

// The pitches of the sample's tubes.
const hertz = { F4: 349.2, A4: 440.4 };

// Only one tab of a browser gets frames, so each test has a browser of its own.
async function openSample(t) {
  const site = await openSite(process.env.SITE);
  t.after(site.close);
  return site.openTab(eavesdrop, null);
}

async function untilHeard(tab, pitch) {
  await until("an AudioContext", () => tab.run(() => "ear" in window));
  await until(`${pitch} Hz`, async () => levelAt(await tab.run(lastHeard), pitch) > 0.02);
}

describe("once the browser has paused the sound", { concurrency: 3 }, () => {
  test("a tube's button is heard", async t => {
    const tab = await openSample(t);
    await tab.click("Ring F4");
    await untilHeard(tab, hertz.F4);
    await until("F4 to die away", async () => level((await tab.run(lastHeard)).samples) < 0.001);
    await tab.run(pause);
    await tab.click("Ring A4");
    await until("A4 at its pitch", async () => {
      const { samples, rate } = await tab.run(lastHeard);
      return level(samples) > 0.01 && Math.abs(tones(samples, rate)[0] - hertz.A4) < 0.1;
    });
  });

  test("30 seconds of breeze leave no strikes waiting", async t => {
    const tab = await openSample(t);
    await tab.click("Hear it in the breeze");
    await untilHeard(tab, hertz.F4);
    await tab.run(pause);
    await sleep(30_000);
    assert.equal(await tab.run(() => started.length), 0);

    await tab.click("Ring A4");
    await untilHeard(tab, hertz.A4);

    // A strike has six tones. The breeze goes on, so a new strike may chance to come with A4's.
    const all = await tab.run(() => started);
    const { when } = all.find(({ pitch }) => Math.abs(pitch - hertz.A4) < 0.1);
    assert.ok(all.filter(tone => tone.when <= when).length <= 18);
  });
});
