// A page is up to 64 blocks of an update, which are mixed with each other. This module keeps the
// mixtures of one page, recombines them and decodes them.
import ./span { Pick, Recipe, Span, bit, combined, has_bit, low_bits, pivot_of, width }

part proofs/page

pub type ByteCount = Int where 1 <= it <= 1 << 56
type BlockCount = Int where 1 <= it <= width

// The payload is the exclusive-or of the blocks that the recipe names.
pub data Mixture { recipe: Recipe, payload: List<u8> }

// `payloads` has one for each row of the span. Adding a mixture takes a step of Gauss-Jordan
// elimination, so once there are enough of them, the payloads are the blocks themselves.
pub type Page {
  pub readonly size: ByteCount,
  pub readonly block_size: ByteCount,
  pub readonly block_count: BlockCount,
  pub readonly span: Span,
  payloads: List<List<u8>>,
}
  claim @payloads.size == width
  claim (@block_count - 1) * @block_size < @size <= @block_count * @block_size
  claim every row in 0..width { is_within(@span.rows[row], @block_count) }
  claim every row in 0..width {
    if has_bit(@span.pivots, row) { @payloads[row].size == @block_size }
  }

// The last block of an update is filled up with zeros.
pub spec fn byte_at(original: [u8], at: Int) -> u8 { original.get(at) else 0 }

// The exclusive-or of byte `at` of each block that the recipe names, among the first `count`.
pub spec fn mixed_byte(original: [u8], block_size: Int, recipe: Recipe, at: Int, count: Int) -> u8 {
  if count <= 0 or count > width { return 0 }
  block = count - 1
  byte = if has_bit(recipe, block) { byte_at(original, block * block_size + at) } else { 0 }
  mixed_byte(original, block_size, recipe, at, block) ^ byte
}

// The payload is what the recipe makes of the page `original`.
pub spec fn is_mix(original: [u8], recipe: Recipe, payload: [u8]) -> Bool {
  opaque
  every at in 0..payload.size {
    payload[at] == mixed_byte(original, payload.size, recipe, at, width)
  }
}

// Everything that's held was mixed from `original`.
pub spec fn Page.is_from(self, original: [u8]) -> Bool {
  original.size == @size and every row in 0..width {
    if has_bit(@span.pivots, row) { is_mix(original, @span.rows[row], @payloads[row]) }
  }
}

fn is_within(recipe: Recipe, block_count: BlockCount) -> Bool {
  (recipe & ~low_bits(block_count)) == 0
}

pub fn Page.empty(size: ByteCount, block_size: ByteCount) -> Page {
  require size.ceil_div(block_size) <= width
  claim result.size == size and result.block_size == block_size
  claim result.span.pivots == 0 and not result.is_complete()
  claim every original: List<u8> {
    if original.size == size { result.is_from(original) }
  }

  Page {
    size,
    block_size,
    block_count: size.ceil_div(block_size),
    span: Span.new(),
    payloads: List.filled(width, List<u8>()),
  }
}

// The whole page, as the transmitter has it.
pub fn Page.of(original: [u8], block_size: ByteCount) -> Page {
  require original.size >= 1, original.size.ceil_div(block_size) <= width
  claim result.is_from(original) and result.block_size == block_size and result.is_complete()

  var page = Page.empty(original.size, block_size)
  for block in 0..page.block_count {
    // Each block becomes the pivot of its own row, so the page ends up complete.
    invariant page.span.pivots == low_bits(block)

    start = block * block_size
    var payload = copy original[start..min(start + block_size, original.size)]
    payload.grow_to(block_size, 0)
    proof block_is_mix(original, block, payload)
    proof next_block_is_new(page.span, block)
    _ = page.store(Mixture { recipe: bit(block), payload })
  }

  page
}

pub fn Page.is_complete(self) -> Bool { @span.pivots == low_bits(@block_count) }

// Recombines the picked mixtures.
pub fn Page.mix(self, pick: Pick) -> Mixture {
  claim result.recipe == combined(@span.rows, pick, width) and result.payload.size == @block_size
  claim every original: List<u8> {
    if @is_from(original) { is_mix(original, result.recipe, result.payload) }
  }

  var payload = List.filled(@block_size, u8(0))
  prove every original: List<u8> { is_mix(original, 0, payload) } by {
    zeros_are_mix(original, payload)
  }

  for row in 0..width {
    invariant payload.size == @block_size
    invariant every original: List<u8> {
      if @is_from(original) { is_mix(original, combined(@span.rows, pick, row), payload) }
    }

    if has_bit(pick, row) and has_bit(@span.pivots, row) { xor_into(edit payload, @payloads[row]) }
  }

  Mixture { recipe: @span.combine(pick), payload }
}

// Keeps a mixture unless it can be built from those held, and returns whether it did.
pub fn Page.store(edit self, mixture: Mixture) -> Bool {
  require mixture.payload.size == @block_size, is_within(mixture.recipe, @block_count)
  claim result == not (old @span).can_build(mixture.recipe)
  claim result or self == old self
  claim @span.extends(old @span, mixture.recipe) and @span.can_build(mixture.recipe) by {
    span.remainder_adds_the_recipe(old @span, @span, mixture.recipe)
  }

  claim if (old self).is_complete() { not result }
  claim if result {
    @span.pivots == old @span.pivots | bit(pivot_of((old @span).remainder(mixture.recipe)))
  }

  claim @size == old @size and @block_size == old @block_size and @block_count == old @block_count
  claim every original: List<u8> {
    if (old self).is_from(original) and is_mix(original, mixture.recipe, mixture.payload) {
      @is_from(original)
    }
  }

  rest = @span.remainder(mixture.recipe)
  proof combined_is_within(@span.rows, mixture.recipe, width, @block_count)
  prove is_within(rest, @block_count)
  if rest == 0 { return false }

  var payload = @mix(mixture.recipe).payload
  xor_into(edit payload, mixture.payload)
  prove every original: List<u8> {
    if @is_from(original) and is_mix(original, mixture.recipe, mixture.payload) {
      is_mix(original, rest, payload)
    }
  }

  insert_payload(edit @payloads, @span, rest, payload)
  @span.insert(rest)
  true
}

// Does to the payloads what `Span.insert` is about to do to their recipes.
fn insert_payload(edit payloads: List<List<u8>>, held: Span, rest: Recipe, take payload: List<u8>) {
  require rest != 0, payloads.size == width
  proved require every row in 0..width {
    if has_bit(held.pivots, row) { payloads[row].size == payload.size }
  }

  claim payloads.size == width and payloads[pivot_of(rest)] == old payload
  claim every row in 0..width {
    if row != pivot_of(rest) {
      if has_bit(held.rows[row], pivot_of(rest)) {
        is_xor(payloads[row], old payloads[row], old payload)
      } else {
        payloads[row] == old payloads[row]
      }
    }
  }

  pivot = pivot_of(rest)
  for row in 0..width {
    invariant every other in 0..width {
      if other < row and has_bit(held.rows[other], pivot) {
        is_xor(payloads[other], old payloads[other], payload)
      } else {
        payloads[other] == old payloads[other]
      }
    }

    if has_bit(held.rows[row], pivot) { xor_into(edit payloads[row], payload) }
  }

  payloads[pivot] = payload
}

spec fn is_xor(sum: [u8], a: [u8], b: [u8]) -> Bool {
  opaque
  sum.size == a.size == b.size and every at in 0..sum.size { sum[at] == a[at] ^ b[at] }
}

simd fn xor_into(edit payload: [u8], other: [u8]) {
  require payload.size == other.size
  claim is_xor(payload, old payload, other)

  for at in 0..payload.size { payload[at] ^= other[at] }
}

pub fn Page.decoded(self) -> List<u8>? {
  claim (result is not none) == @is_complete()
  claim every original: List<u8> {
    if @is_from(original) and result is some(bytes) { bytes == original }
  }

  if not @is_complete() { return none }
  var bytes = List<u8>()
  for block in 0..@block_count {
    invariant bytes.size == block * @block_size
    invariant every original: List<u8> {
      if @is_from(original) {
        every at in 0..bytes.size { bytes[at] == byte_at(original, at) }
      }
    }

    proof complete_rows_are_blocks(self, block)
    prove every original: List<u8> {
      if @is_from(original) { is_block(original, block, @payloads[block]) }
    } by {
      block_is_mix(original, block, @payloads[block])
    }

    bytes.extend(@payloads[block])
  }

  bytes.truncate(@size)
  bytes
}
