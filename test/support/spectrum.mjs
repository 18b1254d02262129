// Measures a recording.

export function level(samples) {
  return Math.sqrt(samples.reduce((sum, sample) => sum + sample * sample, 0) / samples.length);
}

// The amplitude of one tone, whatever else is sounding.
export function levelAt({ samples, rate }, hertz) {
  const faded = samples.map((sample, i) => sample * Math.sin(Math.PI * i / samples.length) ** 2);
  const step = 2 * Math.PI * hertz / rate;
  const along = wave => faded.reduce((sum, sample, i) => sum + sample * wave(step * i), 0);
  return 4 * Math.hypot(along(Math.cos), along(Math.sin)) / samples.length;
}

// The level of what's below about 100 Hz, at 48,000 samples a second.
export function rumble(samples) {
  const width = 480;
  const weigh = (sum, sample, i) => sum + sample * Math.sin(Math.PI * i / width) ** 2;
  const averages = [];
  for (let at = 0; at + width <= samples.length; at += width) {
    averages.push(samples.slice(at, at + width).reduce(weigh, 0) / (width / 2));
  }
  return level(averages);
}

// The Fourier transform, as [real, imaginary] pairs. The number of samples is a power of two.
function transform(samples) {
  const half = samples.length / 2;
  if (half < 1) return [[samples[0], 0]];
  const [even, odd] = [0, 1].map(side => transform(samples.filter((_, i) => i % 2 === side)));
  const bins = new Array(samples.length);
  for (let k = 0; k < half; k++) {
    const [cos, sin] = [Math.cos(Math.PI * k / half), -Math.sin(Math.PI * k / half)];
    const [re, im] = [odd[k][0] * cos - odd[k][1] * sin, odd[k][0] * sin + odd[k][1] * cos];
    bins[k] = [even[k][0] + re, even[k][1] + im];
    bins[k + half] = [even[k][0] - re, even[k][1] - im];
  }
  return bins;
}

// The audible tones in hertz, from the lowest up. Of two within 2%, only the louder counts.
export function tones(samples, rate) {
  const size = samples.length;
  const faded = Array.from(samples, (sample, i) => sample * Math.sin(Math.PI * i / size) ** 2);
  const heights = transform(faded).slice(0, size / 2).map(([re, im]) => Math.hypot(re, im));
  const faintest = heights.reduce((a, b) => Math.max(a, b)) / 100_000;
  const found = [];
  for (let bin = Math.ceil(20 * size / rate); bin < 20_000 * size / rate; bin++) {
    if (heights[bin] <= faintest) continue;
    const nearby = heights.slice(Math.floor(bin * 0.98), Math.ceil(bin * 1.02) + 1);
    if (nearby.some(height => height > heights[bin])) continue;

    // The top of a parabola through three bins places a tone between them.
    const [below, at, above] = heights.slice(bin - 1, bin + 2).map(Math.log);
    found.push((bin + (below - above) / (2 * (below - 2 * at + above))) * rate / size);
  }
  return found;
}
