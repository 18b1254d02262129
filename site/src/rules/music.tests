test "a mood gets its wishes where the scale has them" {
  expect intervals(:major, :radiant, 5) == [0, 4, 7, 12, 16]
  expect intervals(:major_pentatonic, :serene, 6) == [0, 4, 7, 9, 12, 14]
}

test "between two notes, a dark mood leans lower and a light one higher" {
  expect intervals(:major, :wistful, 3) == [0, 2, 7]
  expect intervals(:minor, :radiant, 3) == [0, 5, 7]
}

test "a smaller set only drops a note from a larger one, and keeps the root" {
  (scale, mood) = (each(Scale.all), each(Mood.all))
  for count in fewest_tubes..most_tubes {
    smaller = intervals(scale, mood, count)
    expect smaller[0] == 0
    expect smaller.all(interval => intervals(scale, mood, count + 1).has(interval))
  }
}

test "with six tubes, every turn of the mood dial changes the notes" {
  scale = each(Scale.all)
  for i in 1..Mood.all.size {
    expect intervals(scale, Mood.all[i - 1], 6) != intervals(scale, Mood.all[i], 6)
  }
}
