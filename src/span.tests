// Moves eight bits apart, so that a few recipes often overlap and still reach both ends of the
// word.
fn spread(bits: u8) -> Recipe {
  var recipe: Recipe = 0
  for at in 0..8 {
    if has_bit(u64(bits), at) { recipe |= bit(at * 9) }
  }

  recipe
}

test "a span builds exactly what listing every combination does" (added: List<u8>) {
  var span = Span.new(), buildable = Set.of([u8(0)])
  for bits in added {
    expect span.add(spread(bits)) == not buildable.has(bits)
    for known in buildable.keys() { buildable.add(known ^ bits) }
    expect 1 << span.rank() == buildable.size
  }

  for bits in 0..256 {
    expect span.lacks(spread(u8(bits))) == not buildable.has(u8(bits))
  }
}

test "the exclusive-or of two recipes adds nothing, and neither does the empty recipe" {
  var span = Span.new()
  expect not span.add(0)
  expect span.add(0b011) and span.add(0b110)
  expect not span.add(0b101)
  expect span.lacks(0b001)
}

test "a full span has each block by itself" {
  var span = Span.new()
  for count in reverse 1..=width { expect span.add(low_bits(count)) }
  for at in 0..width { expect span.rows[at] == bit(at) }
}

test "a pick beyond another span is found whenever there is one" (
  ours: List<u8>,
  theirs: List<u8>,
  drawn: Pick,
) {
  var span = Span.new(), other = Span.new()
  for bits in ours { _ = span.add(spread(bits)) }
  for bits in theirs { _ = other.add(spread(bits)) }
  expect (span.pick_beyond(other, drawn) is not none) == ours.any(bits => other.lacks(spread(bits)))
}
