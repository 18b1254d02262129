import ./pitch { Reading, TestHertz, TestLength }
import ./progress { Progress }

// With this test piece, A4 is 566 mm, C♯5 is 504, E5 is 462 and A5 is 400.
const test_piece = Reading { length: 400, hertz: 880.00 }
const fanfare = Wish { scale: :major, mood: :radiant, root: 69, count: 4 }

fn grown(stock: List<Size>, kerf: Kerf = 2) -> Plan {
  grow(Pipe { test_piece, stock, kerf }, fanfare) else panic("nothing fits")
}

fn lengths(plan: Plan) -> List<Int> { plan.tubes.map(tube => tube.length) }

test "a set that fits to the millimeter is cut as it was dialed" {
  plan = grown([1940])
  expect lengths(plan) == [566, 504, 462, 400]
  expect (plan.root, Progress(plan).offcut(0)) == (69, 0)
}

test "pitches come from the rounded lengths, and not from the notes" {
  expect grown([1940]).tubes.map(tube => tube.pitch) == [439_511, 554_295, 659_657, 880_000]
}

test "a millimeter less, or a wider saw, moves the set up a semitone" {
  expect lengths(grown([1939])) == [550, 490, 449, 389]
  expect grown([1940], kerf: 3).root == 70
}

test "a set goes to the top of the range before it loses a note" {
  // C7, E7, G7 and C8 are 259, 231, 212 and 183 mm, and take 893 with their cuts.
  expect grown([893]).tubes.map(tube => tube.note) == [96, 100, 103, 108]
}

test "thin pipe stops moving up at a tube of 80 mm" {
  // Here the set on A4 is 113, 101, 92 and 80 mm.
  thin = Pipe { test_piece: Reading { length: 80, hertz: 880.00 }, stock: [386], kerf: 0 }
  expect grow(thin, fanfare).map(lengths) == some([113, 101, 92, 80])
  expect grow(Pipe { ..thin, stock: [385] }, fanfare).map(lengths) == some([113, 101, 92])
}

test "once a note is dropped, the rest come down as far as they can" {
  // E6, G♯6 and B6 take 891 mm, and a semitone lower would take 917.
  plan = grown([892])
  expect plan.tubes.map(tube => tube.note) == [88, 92, 95]
}

test "there's no plan if three tubes can't be cut" {
  expect grow(Pipe { test_piece, stock: each([], [500], [150, 150, 150]), kerf: 2 }, fanfare)
    is none
}

type Piece = Int where 100 <= it <= 2000

test "a plan's tubes get shorter and higher, and each is near its note" (
  test_length: TestLength,
  hertz: TestHertz,
  stock: [Piece; 3],
  kerf: Kerf,
  wish: Wish,
) {
  piece = Reading { length: test_length, hertz }
  pipe = Pipe { test_piece: piece, stock: stock.map(length => Size(length)), kerf }
  plan = grow(pipe, wish) else return
  for i, tube in plan.tubes {
    expect pitch.cents_above(tube.pitch, tube.note).abs() <= 22
    expect i == 0 or tube.length < plan.tubes[i - 1].length
  }
}
