test "a tube's overtones are those of a free bar, up to the limit of hearing" {
  expect partials(1_000_000, :brass, 1.0).map(it => it.pitch / 1000)
    == [1000, 2756, 2759, 5404, 8933, 13_344]
  expect partials(4_000_000, :brass, 1.0).size == 3
}

test "higher partials fade sooner" {
  sound = partials(440_000, each(Metal.all), 0.5)
  for i in 1..sound.size {
    expect 0.0 < sound[i].fade_seconds < sound[i - 1].fade_seconds
  }
}

test "a harder strike is louder and brighter" {
  (soft, hard) = (partials(440_000, :steel, 0.2), partials(440_000, :steel, 0.9))
  expect hard[0].gain > soft[0].gain
  expect hard[4].gain / hard[0].gain > soft[4].gain / soft[0].gain
}
