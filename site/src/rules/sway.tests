fn hung(count: Size) -> Sway {
  var sway = Sway(7)
  sway.set_seats(count)
  sway
}

fn strikes_in_a_minute(breeze: Breeze, count: Size = 6) -> List<Strike> {
  var sway = hung(count)
  sway.advance(60.0, breeze)
}

test "still air rings nothing, and each stronger breeze rings more" {
  counts = Breeze.all.map(breeze => strikes_in_a_minute(breeze).size)
  expect counts[0] == 0 and counts[1] >= 10 and counts[4] <= 400
  for i in 1..counts.size { expect counts[i - 1] < counts[i] }
}

test "a gentle breeze reaches every tube" {
  count = each(3..=8)
  expect Set.of(strikes_in_a_minute(:gentle, count).map(strike => strike.seat)).size == count
}

test "a pushed striker hits the tube that it's sent toward, and then settles" {
  var sway = hung(4)
  sway.push_striker(Vector { x: 9.0 })
  expect sway.advance(20.0, :still)[0].seat == 1
  expect sway.advance(20.0, :still).is_empty() and sway.striker.offset.length() < 0.01
}

test "no amount of shoving throws the chime apart" (shoves: [(i16, i16); 12]) {
  var sway = hung(each(3, 8))
  for (x, y) in shoves {
    sway.push_striker(Vector { x: F64(x), y: F64(y) })
    expect sway.advance(0.05, :gusty).all(strike => 0.0 < strike.strength <= 1.0)
    expect sway.striker.offset.length() < 8.0 and sway.tubes.all(tube => tube.offset.length() < 6.0)
  }
}
