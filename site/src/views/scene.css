.scene { position: sticky; top: 0; height: 100dvh; overflow: hidden; user-select: none }

.foreground {
  position: absolute;
  width: 100%;
  height: calc(100% - 9.5rem);
  overflow: visible;
  touch-action: pan-y pinch-zoom;
}

@media (width < 56rem) {
  .scene { position: relative; height: max(24rem, 58svh) }
  .foreground { height: calc(100% - 7.25rem) }
}

.bare {
  position: absolute;
  inset: 30% 1rem auto;
  color: #fff;
  font: 1.4rem var(--font-heading);
  text-align: center;
}

.mood-haunted {
  --sky-high: #151c2b; --sky-middle: #26403f; --sky-low: #7d9a78; --land: #060b0d;
  --sun: #dfeccb; --sun-drop: 330px; --stars: 0.8;
}

.mood-solemn {
  --sky-high: #141c45; --sky-middle: #2c3a72; --sky-low: #8488b5; --land: #080b1f;
  --sun: #e8ecff; --sun-drop: 440px; --stars: 1;
}

.mood-wistful {
  --sky-high: #312a58; --sky-middle: #7b5280; --sky-low: #eba08c; --land: #1a1229;
  --sun: #ffd9b8; --sun-drop: 750px; --stars: 0.45;
}

.mood-serene {
  --sky-high: #1c435f; --sky-middle: #4b8290; --sky-low: #f6cf9c; --land: #0c2229;
  --sun: #fff0cf; --sun-drop: 700px; --stars: 0.2;
}

.mood-dreamy {
  --sky-high: #433c8c; --sky-middle: #9670b8; --sky-low: #fbc3cf; --land: #201844;
  --sun: #fff0f2; --sun-drop: 610px; --stars: 0.6;
}

.mood-playful {
  --sky-high: #2673b8; --sky-middle: #56a6d0; --sky-low: #d8f0d2; --land: #14452f;
  --sun: #fffbe0; --sun-drop: 400px; --stars: 0;
}

.mood-radiant {
  --sky-high: #9c3f45; --sky-middle: #dd7c46; --sky-low: #ffd97d; --land: #3a1715;
  --sun: #fff8d8; --sun-drop: 640px; --stars: 0;
}
