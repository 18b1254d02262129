// Which notes a chime has. The scale says which are allowed, and the mood chooses among them.
import json { Json }

// A number of semitones above the chime's lowest note.
pub type Interval = Int where 0 <= it <= widest_interval

pub const widest_interval = 26
pub const fewest_tubes = 3
pub const most_tubes = 8

pub type TubeCount = Int where fewest_tubes <= it <= most_tubes

pub table Scale    | label: Str         | steps: List<Int> {
  major_pentatonic | "Major pentatonic" | [0, 2, 4, 7, 9]
  minor_pentatonic | "Minor pentatonic" | [0, 3, 5, 7, 10]
  hirajoshi        | "Hirajōshi"        | [0, 2, 3, 7, 8]
  hijaz            | "Hijaz"            | [0, 1, 4, 5, 7, 8, 10]
  major            | "Major"            | [0, 2, 4, 5, 7, 9, 11]
  minor            | "Minor"            | [0, 2, 3, 5, 7, 8, 10]
  lydian           | "Lydian"           | [0, 2, 4, 6, 7, 9, 11]
  whole_tone       | "Whole tone"       | [0, 2, 4, 6, 8, 10]
}

// A mood's wishes are the intervals that it would like, with those that matter most first.
pub table Mood | label: Str | hint: Str        | is_dark: Bool | wishes: [Int; 8] {
  haunted      | "Haunted"  | "uneasy leaps"   | true          | [0, 6, 13, 1, 8, 18, 23, 11]
  solemn       | "Solemn"   | "wide and bare"  | true          | [0, 7, 12, 19, 5, 24, 10, 17]
  wistful      | "Wistful"  | "a long sigh"    | true          | [0, 3, 7, 14, 10, 15, 12, 19]
  serene       | "Serene"   | "close and calm" | false         | [0, 7, 4, 9, 12, 14, 2, 16]
  dreamy       | "Dreamy"   | "drifting high"  | false         | [0, 11, 14, 7, 18, 21, 4, 16]
  playful      | "Playful"  | "a quick run"    | false         | [0, 2, 4, 5, 7, 9, 11, 12]
  radiant      | "Radiant"  | "a wide fanfare" | false         | [0, 4, 7, 12, 16, 19, 24, 21]
}

// A plain run of seven or eight notes up a five-note scale would be Serene's set, so there Playful
// skips a note near the top.
fn Mood.wishes_in(self, scale: Scale) -> [Int; 8] {
  if self == :playful and scale.steps.size == 5 { [0, 2, 4, 5, 7, 9, 16, 19] } else { @wishes }
}

pub Scale is Json
pub Mood is Json

// Each scale as a music book gives it, by the semitones from each note to the next. Only the claim
// below reads this, so that a slip in `steps` can't change both.
spec fn Scale.gaps(self) -> [Int] {
  match self {
    :major_pentatonic => [2, 2, 3, 2, 3]
    :minor_pentatonic => [3, 2, 2, 3, 2]
    :hirajoshi => [2, 1, 4, 1, 4]
    :hijaz => [1, 3, 1, 2, 1, 2, 2]
    :major => [2, 2, 1, 2, 2, 2, 1]
    :minor => [2, 1, 2, 2, 1, 2, 2]
    :lydian => [2, 2, 2, 1, 2, 2, 1]
    :whole_tone => [2, 2, 2, 2, 2, 2]
  }
}

pub fn Scale.has(self, interval: Int) -> Bool {
  claim result == any climbed in 0..@gaps().size { @gaps()[..climbed].sum() == interval % 12 }

  @steps.has(interval % 12)
}

// The chime's intervals, from the lowest up. Each wish gets the nearest note that's still free.
pub fn intervals(scale: Scale, mood: Mood, count: TubeCount) -> List<Interval> {
  claim result.size == count and result[0] == 0
  claim every interval in result { scale.has(interval) }
  claim every i in 1..result.size { result[i - 1] < result[i] }

  var chosen = List<Interval>()
  for wish in mood.wishes_in(scale)[..count] {
    next = nearest_free(scale, chosen, wish, mood.is_dark)
    chosen.insert(chosen.find_where(other => other > next) else chosen.size, next)
  }

  chosen
}

fn nearest_free(scale: Scale, taken: [Interval], wish: Int, leans_lower: Bool) -> Interval {
  claim scale.has(result) and not taken.has(result)
  claim every other in 0..=widest_interval {
    if scale.has(other) and not taken.has(other) { (result - wish).abs() <= (other - wish).abs() }
  }

  var free = List<Interval>()
  for interval in 0..=widest_interval {
    invariant every lower in 0..interval {
      if scale.has(lower) and not taken.has(lower) { free.has(lower) }
    }

    if scale.has(interval) and not taken.has(interval) { free.push(interval) }
  }

  free.min_by(interval => ((interval - wish).abs(), leans_lower == (interval > wish)))
    else panic("every scale has more notes than a chime has tubes")
}
