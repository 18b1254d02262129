#!/usr/bin/env node
// Listens to the samples that the built page makes in Chromium. Stet's page tests can't hear Web
// Audio, so they stop at the Speaker port.
import assert from "node:assert/strict";
import { after, test } from "node:test";
import { openSite, until } from "./support/chromium.mjs";
import { level, tones } from "./support/spectrum.mjs";

const design = {
  stock: [9000],
  test_length: 400,
  test_hertz: 880,
  scale: "major",
  mood: "radiant",
  size: 15,
  count: 8,
};

const hertzOf = length => design.test_hertz * (design.test_length / length) ** 2;

const site = await openSite(process.env.SITE);
after(() => site.close());

// Leaves the page its real AudioContext, and listens in just before the loudspeaker.
function eavesdrop(design) {
  localStorage.design = JSON.stringify(design);
  window.AudioContext = class extends AudioContext {
    constructor(...options) {
      super(...options);
      window.ear = new AnalyserNode(this, { fftSize: 32768 });
      ear.connect(this.destination);
      Object.defineProperty(this, "destination", { value: ear });
    }
  };
}

test("a first click makes the loudspeaker ring at the plan's pitch", async t => {
  const tab = await site.openTab(eavesdrop, design);
  t.after(tab.close);
  await tab.click("Ring A4");
  await until("an AudioContext", () => tab.run(() => "ear" in window));
  await until("the pitch of 566 mm", async () => {
    const { samples, rate } = await tab.run(() => {
      const samples = new Float32Array(ear.fftSize);
      ear.getFloatTimeDomainData(samples);
      return { samples: [...samples], rate: ear.context.sampleRate };
    });

    // The note itself is half a hertz higher.
    return level(samples) > 0.01 && Math.abs(tones(samples, rate)[0] - hertzOf(566)) < 0.1;
  });
});
