test "the size dial runs from C6 down to C3" {
  expect Design { size: 0 }.wish().root == 84
  expect Design { size: 36 }.wish().root == 48
}

test "with plenty of pipe, even the smallest chime keeps all its notes" {
  // The lowest of these pitches is that of a brass tube about 4 mm across.
  design = Design {
    stock: [12_000],
    test_hertz: each(90.00, 942.00, 3000.00),
    scale: each(Scale.all),
    mood: each(Mood.all),
    size: 0,
    count: 8,
  }

  expect plan.grow(design.pipe(), design.wish())?.tubes.size == 8
}
