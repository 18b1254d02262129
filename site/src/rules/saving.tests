import ./helpers { made_possible }

test "what was saved reads back as it was" (first: Design, second: Design) {
  (design, other) = (made_possible(first), made_possible(second))
  expect read_design(json.encode(design)) == design
  expect read_shelf(json.encode([design, other])) == some([design, other])
  expect shelf_loss(json.encode([design, other])) is none
}

test "a design with a wrong letter anywhere, or that's cut off, isn't read" (design: Design) {
  text = json.encode(made_possible(design))
  for at in 0..text.size {
    expect read_design(text[..at]) is none
    expect read_design("{text[..at]}x{text[at + 1..]}") is none
  }
}

// This is as the page wrote it before a tube could be cut long.
const older = `{"stock":[1100,900],"test_length":400,"test_hertz":942.00,"kerf":3,"diameter":25,`
  + `"metal":"aluminum","scale":"major_pentatonic","mood":"serene","size":19,"count":6}`

test "an older design reads as it did, and isn't cut long" {
  expect read_design(older) == Design { stock: [1100, 900], kerf: 3, allowance: 0 }
  expect read_design(older.replace("}", `,"cord":2}`)) == read_design(older)
}

// Jobs that people have saved look like this, so it has to go on reading as it does.
const in_progress = older.replace("[1100,900]", "[1800,1200,900]").replace("}", "")
  + `,"allowance":6,"job":{"notes":[65,69,72,74,77,79],"entries":[{"sawn":[65,0,663]},`
  + `{"measured":[65,346.00]},{"trimmed":[65,660]},{"sawn":[69,1,500]},{"scrapped":69},`
  + `{"added":250}]}}`

test "a saved job reads as it was left" {
  work = read_design(in_progress)?.progress() else panic("it can be read")
  expect work.pieces.map(piece => piece.left) == [1134, 697, 900, 500, 250]
  expect (work.tubes[0].length, work.tubes[0].pitch) == (660, 349_152)
}

test "an impossible job makes a damaged design, on the bench or set aside" {
  (sound, damaged) = each(
    ("[65,0,663]", "[65,0,1798]"),
    ("[65,0,663]", "[65,3,663]"),
    ("[69,1,500]", "[69,1,79]"),
    ("[69,1,500]", "[65,1,500]"),
    ("346.00", "953.00"),
    ("[65,660]", "[65,664]"),
    (`"scrapped":69`, `"scrapped":72`),
    (`"added":250`, `"added":0`),
    ("77,79]", "77,81]"),
    (`"size":19`, `"size":18`),
    ("[1800,1200,900]", "[]"),
    (`"job"`, `"jot"`),
    (`"entries"`, `"entrees"`),
  )

  text = in_progress.replace(sound, damaged)
  expect read_design(text) is none and shelf_loss("[{older},{text}]") == Loss.some_lost
  expect read_shelf("[{older},{text}]") == read_shelf("[{older}]")
  expect read_shelf("[{older},{in_progress}]")?.size == 2
}

test "a saved job keeps its measurement in use, and is impossible if that tube wasn't measured" {
  sized = in_progress.replace(`{"added":250}`, `{"added":250},{"sized_from":65}`)
  work = read_design(sized)?.progress() else panic("it can be read")
  expect work.tubes.map(tube => tube.length) == [660, 588, 539, 509, 467, 440]
  expect read_design(sized.replace(`{"measured":[65,346.00]},`, "")) is none
  expect read_design(sized.replace(`"sized_from":65`, `"sized_from":69`)) is none
}

test "however one design in a list is damaged, she gets just those that can be read, in order" (
  drawn: Design,
) {
  set_time_limit(120s)
  hurt = json.encode(made_possible(drawn))
  kept: List<Design> = [Design { stock: [2222] }, Design { stock: [1100, 900], kerf: 3 }]
  for at in 0..hurt.size {
    // The wrong letter is often one that JSON gives a meaning.
    for wrong in ["x", "}", ["\{", "[", "]", "\"", ",", ""][at / 3 % 6]] {
      damaged = "{hurt[..at]}{wrong}{hurt[at + 1..]}"
      var texts: List<Text> = [`{"stock":[2222]}`, older], readable = copy kept
      texts.insert(at % 3, damaged)
      if read_design(damaged) is some(misread) { readable.insert(at % 3, misread) }
      list = "[{texts.join(",")}]"
      expect read_shelf(list) == readable
      expect shelf_loss(list) == (if readable.size == 2 { some(Loss.some_lost) } else { none })
    }
  }
}

test "damage between the designs costs none, and a list that's cut off keeps the whole ones" {
  (list, count) = each(
    ("x{older},{in_progress}]", 2),
    ("[{older}x{in_progress}]", 2),
    ("[{older},{in_progress}", 2),
    ("[{older},{in_progress[..200]}", 1),
  )

  expect read_shelf(list)?.size == count and shelf_loss(list) == Loss.some_lost
}

expect read_shelf("[]")?.size == 0 and shelf_loss("[]") is none
expect ["", "[7]"].all(text => read_shelf(text) is none and shelf_loss(text) == Loss.all_lost)
