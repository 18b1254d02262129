import ./pitch

fn spelled_on_c(label: Str) -> Text {
  scale = Scale.all.first_where(it => it.label == label) else panic("no such scale")
  octave = List.filled_by(12, step => Int(step))
  octave.filter(step => scale.has(step)).map(pitch.letter_of).join(" ")
}

test spelled_on_c {
  "Major pentatonic" => "C D E G A"
  "Minor pentatonic" => "C D♯ F G A♯"
  "Hirajōshi"        => "C D D♯ G G♯"
  "Hijaz"            => "C C♯ E F G G♯ A♯"
  "Major"            => "C D E F G A B"
  "Minor"            => "C D D♯ F G G♯ A♯"
  "Lydian"           => "C D E F♯ G A B"
  "Whole tone"       => "C D E F♯ G♯ A♯"
}

fn listed(set: [Interval]) -> Text { set.map(interval => "{interval}").join(" ") }

// The three intervals that always stay, and then the others in the order that they're dropped.
fn kept_and_dropped(mood: Mood, scale: Scale) -> Text {
  var dropped = List<Interval>()
  for count in reverse fewest_tubes..most_tubes {
    smaller = intervals(scale, mood, count)
    dropped += intervals(scale, mood, count + 1).filter(interval => not smaller.has(interval))
  }

  "{listed(intervals(scale, mood, fewest_tubes))} / {listed(dropped)}"
}

// Each scale here has all that its mood wishes for, except that Hijaz lacks 6, 18, 23 and 11.
test kept_and_dropped {
  :haunted, :hijaz => "0 5 13 / 10 22 17 8 1"
  :solemn, :minor  => "0 7 12 / 17 10 24 5 19"
  :wistful, :minor => "0 3 7 / 19 12 15 10 14"
  :serene, :major  => "0 4 7 / 16 2 14 12 9"
  :dreamy, :lydian => "0 11 14 / 16 4 21 18 7"
  :playful, :major => "0 2 4 / 12 11 9 7 5"
  :radiant, :major => "0 4 7 / 21 24 19 16 12"
}

test "a mood gets its wishes where the scale has them" {
  expect intervals(:major, :radiant, 5) == [0, 4, 7, 12, 16]
  expect intervals(:major_pentatonic, :serene, 6) == [0, 4, 7, 9, 12, 14]
}

test "between two notes, a dark mood leans lower and a light one higher" {
  expect intervals(:major, :wistful, 3) == [0, 2, 7]
  expect intervals(:minor, :radiant, 3) == [0, 5, 7]

  // In the whole tone scale, every odd wish falls between two notes.
  expect Mood.all.map(mood => listed(intervals(:whole_tone, mood, 4)))
    == ["0 2 6 12", "0 6 12 18", "0 2 6 14", "0 4 8 10", "0 8 12 14", "0 2 4 6", "0 4 8 12"]
}

test "a smaller set only drops a note from a larger one, and keeps the root" {
  (scale, mood) = (each(Scale.all), each(Mood.all))
  for count in fewest_tubes..most_tubes {
    smaller = intervals(scale, mood, count)
    expect smaller[0] == 0
    expect smaller.all(interval => intervals(scale, mood, count + 1).has(interval))
  }
}

test "with four tubes or more, each mood is a different chime, in every scale" {
  (scale, count) = (each(Scale.all), each(4..=most_tubes))
  sets = Mood.all.map(mood => listed(intervals(scale, mood, count)))
  expect sets.filter(set => sets.count(other => other == set) > 1) == []
}

test "each mood's larger sets are true to its name" {
  (scale, count) = (each(Scale.all), each(6..=most_tubes))
  spans = Map.of(Mood.all, mood => (mood, Int(intervals(scale, mood, count)[count - 1])))
  expect [Mood.solemn, :dreamy, :radiant].all(wide => (spans.get(wide) else 0) >= 18)
  expect (spans.get(:serene) else 99) <= 17

  // A run skips one note of its scale at most, and leaps skip more.
  expect skipped(scale, :playful, count) <= 1 and skipped(scale, :haunted, count) >= 2
}

fn skipped(scale: Scale, mood: Mood, count: TubeCount) -> Int {
  top = intervals(scale, mood, count)[count - 1]
  List.filled_by(top + 1, step => Int(step)).count(step => scale.has(step)) - count
}

// What each mood's set of five has above its root, with its fourth and fifth tubes last.
// Saved designs rely on these.
fn small_sets(scale: Scale) -> List<Text> {
  Mood.all.map(mood => {
    var notes = List<Interval>()
    for count in 3..=5 {
      notes += intervals(scale, mood, count).filter(it => not notes.has(it))
    }

    listed(notes[1..])
  })
}

test "sets of up to five tubes, and Serene with six, never change" {
  expect small_sets(:major_pentatonic)
    == ["7 12 2 9", "7 12 19 4", "2 7 14 9", "4 7 9 12", "12 14 7 19", "2 4 7 9", "4 7 12 16"]
  expect small_sets(:minor_pentatonic)
    == ["5 12 3 7", "7 12 19 5", "3 7 15 10", "5 7 10 12", "12 15 7 19", "3 5 7 10", "5 7 12 17"]
  expect small_sets(:hirajoshi)
    == ["7 12 2 8", "7 12 19 3", "3 7 14 8", "3 7 8 12", "12 14 7 19", "2 3 7 8", "3 7 12 15"]
  expect small_sets(:hijaz)
    == ["5 13 1 8", "7 12 19 5", "4 7 13 10", "4 7 10 12", "12 13 7 19", "1 4 5 7", "4 7 12 16"]
  expect small_sets(:major)
    == ["5 12 2 7", "7 12 19 5", "2 7 14 9", "4 7 9 12", "11 14 7 19", "2 4 5 7", "4 7 12 16"]
  expect small_sets(:minor)
    == ["5 12 2 8", "7 12 19 5", "3 7 14 10", "5 7 10 12", "12 14 7 19", "2 5 7 8", "5 7 12 17"]
  expect small_sets(:lydian)
    == ["6 12 2 7", "7 12 19 4", "2 7 14 9", "4 7 9 12", "11 14 7 18", "2 4 6 7", "4 7 12 16"]
  expect small_sets(:whole_tone)
    == ["6 12 2 8", "6 12 18 4", "2 6 14 10", "4 8 10 12", "12 14 8 18", "2 4 6 8", "4 8 12 16"]
  expect Scale.all.map(scale => listed(intervals(scale, :serene, 6))) == [
    "0 4 7 9 12 14",
    "0 5 7 10 12 15",
    "0 3 7 8 12 14",
    "0 4 7 10 12 13",
    "0 4 7 9 12 14",
    "0 5 7 10 12 14",
    "0 4 7 9 12 14",
    "0 4 8 10 12 14",
  ]
}
