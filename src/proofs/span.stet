// Why inserting a recipe's remainder adds that recipe to a span, and loses nothing, and why one
// span's rows show whether it goes beyond another.
part of span

spec fn differs_by_at_most(a: Recipe, b: Recipe, rest: Recipe) -> Bool { a == b or a == b ^ rest }

// `after` is `before` with the remainder inserted, or is unchanged if there's none.
pub proof fn remainder_adds_the_recipe(before: Span, after: Span, added: Recipe) {
  require every at in 0..width {
    after.rows[at] == row_after(before.rows[at], at, before.remainder(added))
  }

  claim after.extends(before, added) and after.can_build(added)

  rest = before.remainder(added)
  prove every recipe: Recipe {
    after.can_build(recipe) == (before.can_build(recipe) or before.can_build(recipe ^ added))
  } by {
    builds_after_insert(before, after, rest, recipe)
    prove before.can_build(recipe ^ rest) == before.can_build(recipe ^ added) by {
      combination_changes_nothing(before, recipe ^ added, added)
      prove recipe ^ rest == (recipe ^ added) ^ combined(before.rows, added, width)
    }
  }

  nothing_is_picked(before.rows, width)
  prove before.can_build(0) and added ^ added == 0
}

proof fn builds_after_insert(before: Span, after: Span, rest: Recipe, recipe: Recipe) {
  require (rest & before.pivots) == 0
  require every at in 0..width { after.rows[at] == row_after(before.rows[at], at, rest) }
  claim after.can_build(recipe) == (before.can_build(recipe) or before.can_build(recipe ^ rest))

  if rest == 0 {
    prove after.rows == before.rows
  } else {
    prove every pick: Pick {
      if combined(after.rows, pick, width) == recipe {
        before.can_build(recipe) or before.can_build(recipe ^ rest)
      }
    } by {
      combined_after_insert(before, after, rest, pick, width)
    }

    prove every pick: Pick {
      if combined(before.rows, pick, width) == recipe
          or combined(before.rows, pick, width) == recipe ^ rest {
        after.can_build(recipe)
      }
    } by {
      both_are_built(before, after, rest, pick)
    }
  }
}

// Switching the new row in a pick switches `rest` in what it builds.
proof fn both_are_built(before: Span, after: Span, rest: Recipe, pick: Pick) {
  require rest != 0, (rest & before.pivots) == 0
  require every at in 0..width { after.rows[at] == row_after(before.rows[at], at, rest) }
  claim after.can_build(combined(before.rows, pick, width))
  claim after.can_build(combined(before.rows, pick, width) ^ rest)

  pivot = pivot_of(rest)
  combined_after_insert(before, after, rest, pick, width)
  combining_is_linear(after.rows, pick, bit(pivot), width)
  one_row_is_picked(after.rows, pivot, width)
  prove combined(after.rows, pick ^ bit(pivot), width) == combined(after.rows, pick, width) ^ rest
}

proof fn combined_after_insert(before: Span, after: Span, rest: Recipe, pick: Pick, count: Int) {
  require rest != 0, (rest & before.pivots) == 0, 0 <= count <= width
  require every at in 0..width { after.rows[at] == row_after(before.rows[at], at, rest) }
  claim differs_by_at_most(
    combined(after.rows, pick, count),
    combined(before.rows, pick, count),
    rest,
  )

  if count > 0 {
    combined_after_insert(before, after, rest, pick, count - 1)
    last = count - 1
    prove not has_bit(before.pivots, pivot_of(rest))
    differences_add(
      combined(after.rows, pick, last),
      combined(before.rows, pick, last),
      if has_bit(pick, last) { after.rows[last] } else { 0 },
      if has_bit(pick, last) { before.rows[last] } else { 0 },
      rest,
    )
  }
}

proof fn differences_add(a: Recipe, old_a: Recipe, b: Recipe, old_b: Recipe, rest: Recipe) {
  require differs_by_at_most(a, old_a, rest), differs_by_at_most(b, old_b, rest)
  claim differs_by_at_most(a ^ b, old_a ^ old_b, rest)
}

proof fn combination_changes_nothing(held: Span, recipe: Recipe, pick: Pick) {
  claim held.can_build(recipe ^ combined(held.rows, pick, width)) == held.can_build(recipe)

  built = combined(held.rows, pick, width)
  prove every other: Pick {
    if combined(held.rows, other, width) == recipe { held.can_build(recipe ^ built) }
  } by {
    combining_is_linear(held.rows, other, pick, width)
  }

  prove every other: Pick {
    if combined(held.rows, other, width) == recipe ^ built { held.can_build(recipe) }
  } by {
    combining_is_linear(held.rows, other, pick, width)
  }
}

proof fn combining_is_linear(rows: [Recipe; width], a: Pick, b: Pick, count: Int) {
  require 0 <= count <= width
  claim combined(rows, a ^ b, count) == combined(rows, a, count) ^ combined(rows, b, count)

  if count > 0 { combining_is_linear(rows, a, b, count - 1) }
}

proof fn nothing_is_picked(rows: [Recipe; width], count: Int) {
  require 0 <= count <= width
  claim combined(rows, 0, count) == 0
}

pub proof fn one_row_is_picked(rows: [Recipe; width], at: Int, count: Int) {
  require 0 <= at < width, 0 <= count <= width
  claim combined(rows, bit(at), count) == if at < count { rows[at] } else { 0 }

  if count > 0 { one_row_is_picked(rows, at, count - 1) }
}

pub proof fn empty_builds_nothing(held: Span, recipe: Recipe) {
  require held.pivots == 0
  claim held.can_build(recipe) == (recipe == 0)

  only_pivots_matter(held, recipe, 0, width)
  nothing_is_picked(held.rows, width)
  prove held.remainder(recipe) == recipe
}

proof fn switching_a_row_leads_beyond(held: Span, other: Span, pick: Pick, at: Position) {
  require not other.can_build(held.rows[at])
  claim not other.can_build(combined(held.rows, pick, width))
    or not other.can_build(combined(held.rows, pick ^ bit(at), width))

  built = combined(held.rows, pick, width)
  combining_is_linear(held.rows, pick, bit(at), width)
  one_row_is_picked(held.rows, at, width)
  sum_is_built(other, built, built ^ held.rows[at])
  prove built ^ (built ^ held.rows[at]) == held.rows[at]
}

proof fn builds_every_combination(held: Span, rows: [Recipe; width], pick: Pick, count: Int) {
  require 0 <= count <= width, every at in 0..width { held.can_build(rows[at]) }
  claim held.can_build(combined(rows, pick, count))

  nothing_is_picked(held.rows, width)
  if count > 0 {
    builds_every_combination(held, rows, pick, count - 1)
    sum_is_built(held, combined(rows, pick, count - 1), rows[count - 1])
  }
}

proof fn sum_is_built(held: Span, a: Recipe, b: Recipe) {
  claim if held.can_build(a) and held.can_build(b) { held.can_build(a ^ b) }

  prove every pick: Pick {
    if combined(held.rows, pick, width) == b and held.can_build(a) { held.can_build(a ^ b) }
  } by {
    combination_changes_nothing(held, a, pick)
  }
}
