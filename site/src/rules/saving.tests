test "what was saved reads back as it was" (design: Design, other: Design) {
  expect read_design(json.encode(design)) == design
  expect read_shelf(json.encode([design, other])) == some([design, other])
}

test "a design with a wrong letter anywhere, or that's cut off, isn't read" (design: Design) {
  text = json.encode(design)
  for at in 0..text.size {
    expect read_design(text[..at]) is none
    expect read_design("{text[..at]}x{text[at + 1..]}") is none
  }
}

// This is as the page wrote it before a tube could be cut long.
const older = `{"stock":[1100,900],"test_length":400,"test_hertz":942.00,"kerf":3,"diameter":25,`
  + `"metal":"aluminum","scale":"major_pentatonic","mood":"serene","size":19,"count":6}`

test "an older design reads as it did, and isn't cut long" {
  expect read_design(older) == Design { stock: [1100, 900], kerf: 3, allowance: 0 }
}
