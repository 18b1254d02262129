test "what was saved reads back as it was" (design: Design, other: Design) {
  expect read_design(json.encode(design)) == design
  expect read_shelf(json.encode([design, other])) == some([design, other])
}

test "a design with a wrong letter anywhere, or that's cut off, isn't read" (design: Design) {
  text = json.encode(design)
  for at in 0..text.size {
    expect read_design(text[..at]) is none
    expect read_design("{text[..at]}x{text[at + 1..]}") is none
  }
}
