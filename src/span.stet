// What can be built from some mixtures, going by their recipes alone. This is linear algebra over
// GF(2), in which adding is exclusive-or.

part proofs/span

// A recipe has a bit for each block, so this many blocks can be mixed together.
pub const width = 64

// Says which blocks went into a mixture: block i did if bit i is set.
pub type Recipe = u64

// Says which rows of a span to combine: row i if bit i is set.
pub type Pick = u64

pub type Position = Int where 0 <= it < width

pub inline fn bit(at: Position) -> u64 { u64(1) << at }

pub inline fn has_bit(bits: u64, at: Position) -> Bool { ((bits >> at) & 1) == 1 }

// Independent recipes, in reduced row echelon form. Each has a pivot, which is a block that no
// other row has, and is kept in the row of that number. The other rows are 0.
pub type Span { pub readonly rows: [Recipe; width] = [0; width], pub readonly pivots: u64 = 0 }
  claim every at in 0..width { is_reduced(@rows[at], at, @pivots) }

pub spec fn is_reduced(row: Recipe, at: Position, pivots: u64) -> Bool {
  if has_bit(pivots, at) { (row & pivots) == bit(at) } else { row == 0 }
}

// The exclusive-or of the picked rows, among the first `count`.
pub spec fn combined(rows: [Recipe; width], pick: Pick, count: Int) -> Recipe {
  if count <= 0 or count > width { return 0 }
  combined(rows, pick, count - 1) ^ if has_bit(pick, count - 1) { rows[count - 1] } else { 0 }
}

// Some of the rows combine to give the recipe.
pub spec fn Span.can_build(self, recipe: Recipe) -> Bool {
  any pick: Pick { combined(@rows, pick, width) == recipe }
}

// It builds all that `before` did, with or without the added recipe mixed in, and nothing else.
pub spec fn Span.extends(self, before: Span, added: Recipe) -> Bool {
  every recipe: Recipe {
    @can_build(recipe) == (before.can_build(recipe) or before.can_build(recipe ^ added))
  }
}

// How many rows of `held`, from `start` on, aren't rows of `other` too.
pub spec fn unshared_rows(held: Span, other: Span, start: Int) -> Int {
  claim result >= 0

  if start < 0 or start >= width { return 0 }
  is_shared = held.rows[start] == 0 or held.rows[start] == other.rows[start]
  unshared_rows(held, other, start + 1) + if is_shared { 0 } else { 1 }
}

pub fn Span.new() -> Span {
  claim result.pivots == 0

  Span {}
}

pub fn Span.rank(self) -> Int { @pivots.count_ones() }

pub simd fn Span.combine(self, pick: Pick) -> Recipe {
  claim result == combined(@rows, pick, width)

  var recipe: Recipe = 0
  for at in 0..width {
    recipe ^= if has_bit(pick, at) { @rows[at] } else { 0 }
  }

  recipe
}

// What's left of a recipe once the rows have cancelled all of its pivots.
pub fn Span.remainder(self, recipe: Recipe) -> Recipe {
  claim result == recipe ^ combined(@rows, recipe, width)
  claim (result & @pivots) == 0
  claim (result == 0) == @can_build(recipe)

  // If any pick gives the recipe, then so does the recipe itself, read as a pick.
  proof pivots_show_the_pick(self, recipe, width)
  prove every pick: Pick {
    if combined(@rows, pick, width) == recipe { combined(@rows, recipe, width) == recipe }
  } by {
    pivots_show_the_pick(self, pick, width)
    only_pivots_matter(self, pick, recipe, width)
  }

  built = @combine(recipe)
  prove ((recipe ^ built) == 0) == (built == recipe)
  recipe ^ built
}

pub fn Span.lacks(self, recipe: Recipe) -> Bool {
  claim result == not @can_build(recipe)

  @remainder(recipe) != 0
}

// Returns a pick that gives a recipe which `other` lacks, if any does. That's `drawn` if it will
// do. If it won't, then it's enough to switch one row that `other` lacks.
pub fn Span.pick_beyond(self, other: Span, drawn: Pick) -> Pick? {
  claim if result is some(pick) { not other.can_build(combined(@rows, pick, width)) }
  claim if result is none {
    every pick: Pick { other.can_build(combined(@rows, pick, width)) }
  }

  // A car asks this about every neighbor whenever it hears one. So a row costs a pass over the
  // span only if the neighbor doesn't have that very row.
  claim Span.combine.calls.size <= 2 + 2 * unshared_rows(self, other, 0)

  for at in 0..width {
    invariant Span.combine.calls.size + unshared_rows(self, other, at)
      <= unshared_rows(self, other, 0)

    // Neighbors often hold the same rows, and that's much quicker to see than what they can build.
    row = @rows[at]
    if row == 0 or row == other.rows[at] or not other.lacks(row) {
      proof one_row_is_picked(other.rows, at, width)
      proof nothing_is_picked(other.rows, width)
      continue
    }

    proof switching_a_row_leads_beyond(self, other, drawn, at)
    return if other.lacks(@combine(drawn)) { drawn } else { drawn ^ bit(at) }
  }

  prove every pick: Pick { other.can_build(combined(@rows, pick, width)) } by {
    builds_every_combination(other, @rows, pick, width)
  }

  none
}

// Adds a recipe unless it can be built already, and returns whether it did.
pub fn Span.add(edit self, recipe: Recipe) -> Bool {
  claim result == not (old self).can_build(recipe)
  claim result or self == old self
  claim @extends(old self, recipe) and @can_build(recipe) by {
    remainder_adds_the_recipe(old self, self, recipe)
  }

  rest = @remainder(recipe)
  if rest == 0 { return false }
  @insert(rest)
  true
}

// Makes a remainder the row of its lowest block, and cancels that block in the other rows.
pub fn Span.insert(edit self, rest: Recipe) {
  require rest != 0, (rest & @pivots) == 0
  claim @pivots == old @pivots | bit(pivot_of(rest))
  claim every at in 0..width { @rows[at] == row_after(old @rows[at], at, rest) }

  pivot = pivot_of(rest)
  for at in 0..width {
    invariant every done in 0..at {
      @rows[done] == old @rows[done] ^ if has_bit(old @rows[done], pivot) { rest } else { 0 }
    }

    @rows[at] ^= if has_bit(@rows[at], pivot) { rest } else { 0 }
  }

  @rows[pivot] = rest
  @pivots |= bit(pivot)
  prove every at in 0..width { is_reduced(@rows[at], at, @pivots) } by {
    stays_reduced(old @rows[at], at, old @pivots, rest, pivot)
  }
}

pub spec fn row_after(row: Recipe, at: Position, rest: Recipe) -> Recipe {
  if rest == 0 { return row }
  if at == pivot_of(rest) { rest } else if has_bit(row, pivot_of(rest)) { row ^ rest } else { row }
}

pub fn pivot_of(rest: Recipe) -> Position {
  require rest != 0
  claim has_bit(rest, result)

  rest.trailing_zeros()
}

// The lowest `count` bits.
pub fn low_bits(count: Int) -> u64 {
  require 0 <= count <= width

  if count == width { u64.max_value() } else { bit(count) - 1 }
}

// Each pivot is in just one row, so a combination's pivots say which rows were picked.
proof fn pivots_show_the_pick(span: Span, pick: Pick, count: Int) {
  require 0 <= count <= width
  claim (combined(span.rows, pick, count) & span.pivots) == (pick & span.pivots & low_bits(count))

  if count > 0 {
    last = count - 1
    pivots_show_the_pick(span, pick, last)

    // The step is much quicker to prove about masks than about shifts.
    prove low_bits(count) == low_bits(last) ^ bit(last)
    row_shows_its_pick(span.rows[last], last, span.pivots, pick)
    row = if has_bit(pick, last) { span.rows[last] } else { 0 }
    masks_add(combined(span.rows, pick, last), row, span.pivots, pick, low_bits(last), bit(last))
  }
}

proof fn row_shows_its_pick(row: Recipe, at: Position, pivots: u64, pick: Pick) {
  require is_reduced(row, at, pivots)
  claim ((if has_bit(pick, at) { row } else { 0 }) & pivots) == (pick & pivots & bit(at))
}

proof fn masks_add(a: Recipe, b: Recipe, pivots: u64, pick: Pick, a_mask: u64, b_mask: u64) {
  require (a & pivots) == (pick & pivots & a_mask), (b & pivots) == (pick & pivots & b_mask)
  claim ((a ^ b) & pivots) == (pick & pivots & (a_mask ^ b_mask))
}

proof fn only_pivots_matter(span: Span, a: Pick, b: Pick, count: Int) {
  require 0 <= count <= width, (a & span.pivots) == (b & span.pivots)
  claim combined(span.rows, a, count) == combined(span.rows, b, count)

  if count > 0 { only_pivots_matter(span, a, b, count - 1) }
}

proof fn stays_reduced(row: Recipe, at: Position, pivots: u64, rest: Recipe, pivot: Position) {
  require is_reduced(row, at, pivots), (rest & pivots) == 0, has_bit(rest, pivot)
  claim is_reduced(
    if at == pivot { rest } else if has_bit(row, pivot) { row ^ rest } else { row },
    at,
    pivots | bit(pivot),
  )

  widen_mask(row, rest, pivots, bit(pivot))
}

proof fn widen_mask(row: Recipe, rest: Recipe, pivots: u64, added: u64) {
  require (rest & pivots) == 0, (rest & added) == added
  claim (rest & (pivots | added)) == added
  claim if (row & added) == 0 { (row & (pivots | added)) == (row & pivots) }
  claim if (row & added) == added { ((row ^ rest) & (pivots | added)) == (row & pivots) }
}
