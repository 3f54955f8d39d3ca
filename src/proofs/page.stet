// Why exclusive-or keeps a payload in step with its recipe.
part of page

spec fn is_block(original: [u8], block: Int, payload: [u8]) -> Bool {
  every at in 0..payload.size { payload[at] == byte_at(original, block * payload.size + at) }
}

proof fn mixing_is_linear(original: [u8], size: Int, a: Recipe, b: Recipe, at: Int, count: Int) {
  require 0 <= count <= width
  claim mixed_byte(original, size, a ^ b, at, count)
    == mixed_byte(original, size, a, at, count) ^ mixed_byte(original, size, b, at, count)

  if count > 0 { mixing_is_linear(original, size, a, b, at, count - 1) }
}

proof fn xor_is_mix(original: [u8], a: Recipe, left: [u8], b: Recipe, right: [u8], sum: [u8]) {
  about is_xor(sum, left, right), is_mix(original, a, left), is_mix(original, b, right)

  require is_xor(sum, left, right), is_mix(original, a, left), is_mix(original, b, right)

  claim is_mix(original, a ^ b, sum)

  prove every at in 0..sum.size { sum[at] == mixed_byte(original, sum.size, a ^ b, at, width) } by {
    mixing_is_linear(original, sum.size, a, b, at, width)
  }
}

proof fn zeros_are_mix(original: [u8], payload: [u8]) {
  require every byte in payload { byte == 0 }
  claim is_mix(original, 0, payload)
}

proof fn one_block_byte(original: [u8], size: Int, block: Int, at: Int, count: Int) {
  require 0 <= block < width, 0 <= count <= width
  claim mixed_byte(original, size, bit(block), at, count)
    == if block < count { byte_at(original, block * size + at) } else { 0 }

  if count > 0 { one_block_byte(original, size, block, at, count - 1) }
}

proof fn block_is_mix(original: [u8], block: Int, payload: [u8]) {
  require 0 <= block < width
  claim is_mix(original, bit(block), payload) == is_block(original, block, payload)

  prove every at in 0..payload.size {
    mixed_byte(original, payload.size, bit(block), at, width)
      == byte_at(original, block * payload.size + at)
  } by {
    one_block_byte(original, payload.size, block, at, width)
  }
}

proof fn combined_is_within(
  rows: [Recipe; width],
  pick: Pick,
  count: Int,
  block_count: BlockCount,
) {
  require 0 <= count <= width
  require every row in 0..width { is_within(rows[row], block_count) }
  claim is_within(combined(rows, pick, count), block_count)

  if count > 0 {
    combined_is_within(rows, pick, count - 1, block_count)
    xor_is_within(combined(rows, pick, count - 1), rows[count - 1], block_count)
  }
}

proof fn xor_is_within(a: Recipe, b: Recipe, block_count: BlockCount) {
  require is_within(a, block_count), is_within(b, block_count)
  claim is_within(a ^ b, block_count)
}

proof fn complete_rows_are_blocks(page: Page, block: Int) {
  require page.is_complete(), 0 <= block < page.block_count
  claim has_bit(page.span.pivots, block) and page.span.rows[block] == bit(block)

  prove has_bit(low_bits(page.block_count), block)
  prove is_within(page.span.rows[block], page.block_count)
}

// While the blocks go in one by one, the next one has nothing in common with those before it.
proof fn next_block_is_new(held: Span, block: Int) {
  require 0 <= block < width, held.pivots == low_bits(block)
  claim held.remainder(bit(block)) == bit(block) and pivot_of(bit(block)) == block
  claim low_bits(block) | bit(block) == low_bits(block + 1)

  span.one_row_is_picked(held.rows, block, width)
}
