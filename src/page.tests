import random

type BlockSize = Int where 1 <= it <= 9

test "a mixture is the exclusive-or of its blocks, and the last block is filled with zeros" {
  page = Page.of([1, 2, 4, 8, 16], 2)
  expect page.mix(0b011) == Mixture { recipe: 0b011, payload: [5, 10] }
  expect page.mix(0b110) == Mixture { recipe: 0b110, payload: [20, 8] }
}

test "a mixture that can be built from those held is refused" {
  source = Page.of("abc", 1)
  var page = Page.empty(3, 1)
  expect page.store(source.mix(0b011)) and page.store(source.mix(0b110))
  expect not page.store(source.mix(0b101))
  expect page.decoded() is none
  expect page.store(source.mix(0b111))
  expect page.decoded() == copy "abc".bytes
}

test "a page decodes from the mixtures of a relay that can't decode yet" (
  seed: Int,
  block_size: BlockSize,
  block_count: BlockCount,
) {
  var rng = random.new(seed)
  original = rng.bytes(block_count * block_size - rng.below(block_size))
  source = Page.of(original, block_size)
  var relay = Page.empty(original.size, block_size), far = Page.empty(original.size, block_size)
  var stored = 0
  for _ in 0..block_count + 80 {
    _ = relay.store(source.mix(rng.next()))
    if far.store(relay.mix(rng.next())) { stored += 1 }
  }

  expect stored == block_count
  expect far.decoded() == original
}
