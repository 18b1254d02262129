// Listens to live audio. These functions run in the page, so each sees only its arguments.

// Leaves the page its real AudioContext, and listens in just before the loudspeaker.
export function eavesdrop(design) {
  if (design) localStorage.design = JSON.stringify(design);
  window.AudioContext = class extends AudioContext {
    constructor(...options) {
      super(...options);
      const outlet = new GainNode(this);
      outlet.connect(this.destination);
      Object.defineProperty(this, "destination", { value: outlet });
      window.listenAfresh = () => {
        window.ear = outlet.connect(new AnalyserNode(this, { fftSize: 32768 }));
      };
      listenAfresh();
    }
  };

  // Each tone that the page has started.
  window.started = [];
  const { start } = OscillatorNode.prototype;
  OscillatorNode.prototype.start = function (when) {
    started.push({ pitch: this.frequency.value, when });
    start.call(this, when);
  };
}

// The last 0.7 seconds or so.
export function lastHeard() {
  const samples = new Float32Array(ear.fftSize);
  ear.getFloatTimeDomainData(samples);
  return { samples: [...samples], rate: ear.context.sampleRate };
}

// Stops the sound as a phone would, and forgets all that came before.
export async function pause() {
  await ear.context.suspend();
  listenAfresh();
  started.length = 0;
}

// Keeps the page from having its sound back, as during a call, until `endCall` is run.
export function startCall() {
  const { context } = ear;
  const ended = new Promise(resolve => { window.endCall = resolve; });
  const resumed = ended.then(() => { delete context.resume; return context.resume(); });
  context.resume = () => resumed;
}
