fn exactly(size: Length) -> Part { Part { size, stretches: false, symbol: :shape(0) } }
fn at_least(size: Length) -> Part { Part { size, stretches: true, symbol: :shape(0) } }

fn cuts(length: Length, parts: [Part], repeated: Size? = none) -> List<(Part, Length)>? {
  split = Split { axis: :columns, parts, repeated }
  var cutter = try split.cutter(length), all = List<(Part, Length)>()
  while cutter.left > 0 { all.push(cutter.cut()) }
  all
}

fn sizes(length: Length, parts: [Part], repeated: Size? = none) -> List<Length>? {
  (try cuts(length, parts, repeated)).map(((_, size)) => size)
}

test "what's left over goes to the stretching parts, in proportion to their sizes" {
  expect sizes(3000, [at_least(300), exactly(1000), at_least(300)]) == some([1000, 1000, 1000])
  expect sizes(3000, [at_least(100), exactly(1000), at_least(300)]) == some([500, 1000, 1500])
  expect sizes(11, [at_least(1), at_least(1), at_least(1)]) == some([3, 4, 4])
}

test "parts that are too large, or that would leave a gap, don't fit" {
  expect sizes(1599, [at_least(300), exactly(1000), at_least(300)]) is none
  expect sizes(1001, [exactly(1000)]) is none
  expect sizes(1000, [exactly(1000)]) == some([1000])
  expect sizes(1000, []) is none
  expect sizes(max_length, [at_least(max_length), at_least(max_length)]) is none
}

test "a repeated part is laid as often as there's room, and at least once" {
  expect sizes(7000, [at_least(2000)], 0) == some([2333, 2333, 2334])
  expect sizes(1999, [at_least(2000)], 0) is none
  expect sizes(75, [at_least(5), exactly(20), at_least(5)], 1) == some([7, 20, 20, 20, 8])
  expect sizes(60, [exactly(20)], 0) == some([20, 20, 20])
  expect sizes(61, [exactly(20)], 0) is none
}

test "the longest length can be shared" {
  expect sizes(max_length, [at_least(1 << 29), at_least(1 << 29)]) == some([(1 << 30) - 1, 1 << 30])
}

test "repeats fill the length, and differ by a millimeter at most" (length: u16, tile: u8) {
  (whole, least) = (Int(length) + 256, Int(tile) + 1)
  all = sizes(whole, [at_least(least)], 0) else panic("a tile fits")
  expect all.size == whole / least and all.sum() == whole
  expect all.all(size => size == whole / all.size or size == whole.ceil_div(all.size))
}
