#!/usr/bin/env node
// Pauses the built page's live audio in Chromium, and listens to what comes back.
import assert from "node:assert/strict";
import { describe, test } from "node:test";
import { setTimeout as sleep } from "node:timers/promises";
import { openSite, until } from "./support/chromium.mjs";
import { eavesdrop, lastHeard, pause, startCall } from "./support/ear.mjs";
import { level, levelAt, tones } from "./support/spectrum.mjs";

// The pitches of the sample's tubes and its test piece.
const hertz = { F4: 349.2, A4: 440.4, C5: 522.7, D5: 586.3, F5: 697.1, G5: 785.6, test: 942 };

// Only one tab of a browser gets frames, so each test has a browser of its own.
async function openSample(t) {
  const site = await openSite(process.env.SITE);
  t.after(site.close);
  return site.openTab(eavesdrop, null);
}

async function untilHeard(tab, pitch) {
  await until("an AudioContext", () => tab.run(() => "ear" in window));
  await until(`${pitch} Hz`, async () => levelAt(await tab.run(lastHeard), pitch) > 0.02);
}

// Which of those have sounded since the pause. It takes a full window to tell them apart.
async function namesHeard(tab) {
  const from = await tab.run(() => ear.context.currentTime);
  await until("more sound", () => tab.run(from => ear.context.currentTime > from + 0.75, from));
  const heard = await tab.run(lastHeard);
  return Object.keys(hertz).filter(name => levelAt(heard, hertz[name]) > 0.0001);
}

async function ringAndPause(tab, button) {
  await tab.click(button);
  await untilHeard(tab, hertz.F4);
  await tab.run(pause);
}

// Each way to ring one thing, and what it rings.
const strikes = {
  "a tube's button": ["A4", tab => tab.click("Ring A4")],
  "a number key": ["A4", tab => tab.press("2")],
  "the picture's front tube": ["A4", tab => tab.clickOn(".scene .tube path[fill]")],
  "the test piece's button": ["test", tab => tab.clickOn("#test-note")],
};

// Each other press that makes sound while the breeze is on.
const stirrings = {
  "Hush and Hear it in the breeze": async tab => {
    await tab.click("Hush");
    await tab.click("Hear it in the breeze");
  },
  "another scale": tab => tab.click("Hijaz"),
  "the Breeze dial": async tab => {
    await tab.run(() => document.querySelector("#breeze").focus());
    await tab.press("End");
  },
};

describe("once the browser has paused the sound", { concurrency: 3 }, () => {
  test("a tube's button is heard", async t => {
    const tab = await openSample(t);
    await tab.click("Ring F4");
    await untilHeard(tab, hertz.F4);
    await until("F4 to die away", async () => level((await tab.run(lastHeard)).samples) < 0.001);
    await tab.run(pause);
    await tab.click("Ring A4");
    await until("A4 at its pitch", async () => {
      const { samples, rate } = await tab.run(lastHeard);
      return level(samples) > 0.01 && Math.abs(tones(samples, rate)[0] - hertz.A4) < 0.1;
    });
  });

  test("30 seconds of breeze leave no strikes waiting", async t => {
    const tab = await openSample(t);
    await ringAndPause(tab, "Hear it in the breeze");
    await sleep(30_000);
    assert.equal(await tab.run(() => started.length), 0);

    await tab.click("Ring A4");
    await untilHeard(tab, hertz.A4);

    // A strike has six tones. The breeze goes on, so a new strike may chance to come with A4's.
    const all = await tab.run(() => started);
    const { when } = all.find(({ pitch }) => Math.abs(pitch - hertz.A4) < 0.1);
    assert.ok(all.filter(tone => tone.when <= when).length <= 18);
  });

  for (const [way, [name, strike]] of Object.entries(strikes)) {
    test(`${way} is heard alone, though a tube was still ringing`, async t => {
      const tab = await openSample(t);
      await ringAndPause(tab, "Ring F4");
      await strike(tab);
      await untilHeard(tab, hertz[name]);
      assert.deepEqual(await namesHeard(tab), [name]);
    });
  }

  for (const [way, stir] of Object.entries(stirrings)) {
    test(`the breeze is heard again after ${way}`, async t => {
      const tab = await openSample(t);
      await ringAndPause(tab, "Hear it in the breeze");
      await stir(tab);
      await untilHeard(tab, hertz.F4);
    });
  }

  test("nothing of a breeze that was hushed meanwhile comes back, not even its fading", async t => {
    const tab = await openSample(t);
    await ringAndPause(tab, "Hear it in the breeze");
    await sleep(2000);
    await tab.click("Hush");
    await tab.run(() => ear.context.resume());
    await sleep(300);
    assert.equal(level((await tab.run(lastHeard)).samples), 0);
  });

  test("a press during a call doesn't sound when the call ends", async t => {
    const tab = await openSample(t);
    await ringAndPause(tab, "Ring F4");
    await tab.run(startCall);
    await tab.click("Ring C5");
    await sleep(3000);
    await tab.run(() => endCall());
    assert.deepEqual(await namesHeard(tab), []);
  });

  test("a chord waits for sound that's slow to return, and an earlier press doesn't", async t => {
    const tab = await openSample(t);
    await ringAndPause(tab, "Ring F4");
    await tab.run(startCall);
    await tab.click("Ring C5");
    await sleep(500);
    await tab.run(() => {
      for (const note of ["A4", "D5"]) document.querySelector(`[aria-label="Ring ${note}"]`).click();
      setTimeout(endCall, 500);
    });
    await untilHeard(tab, hertz.A4);
    assert.deepEqual(await namesHeard(tab), ["A4", "D5"]);
  });

  test("a tube is heard after every pause, and after the sound is closed for good", async t => {
    const tab = await openSample(t);
    await ringAndPause(tab, "Ring F4");
    await ringAndPause(tab, "Ring F4");
    await tab.run(() => ear.context.close());
    await ringAndPause(tab, "Ring F4");
    await tab.click("Ring A4");
    await untilHeard(tab, hertz.A4);
  });
});
