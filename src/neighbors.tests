import random
import ./update { Release }

fn need_of(page: Size, recipes: [Recipe]) -> Frozen<Need> {
  var held = Span.new()
  for recipe in recipes { _ = held.add(recipe) }
  Frozen.of(Need { page, held })
}

fn update_of(block_count: Size) -> Download {
  Download.of(Release { version: 1, bytes: List.filled(block_count, u8(7)) }, 1)
}

test "a silent neighbor is sent one mixture for each that it lacks, and no more" (seed: Int) {
  download = update_of(5)
  var rng = random.new(seed), neighbors = Neighbors.new(), sent = 0
  neighbors.note(1, need_of(0, [0b00011, 0b10100]))
  while neighbors.choose(download, edit rng) is some(choice) {
    neighbors.assume_heard(choice.page, download.mix(choice.page, choice.pick).mixture.recipe)
    sent += 1
  }

  expect sent == 3
}

test "a report undoes what was assumed, and a neighbor that has decoded is sent nothing" {
  download = update_of(1)
  var rng = random.new(1), neighbors = Neighbors.new()
  neighbors.note(1, need_of(0, []))
  neighbors.assume_heard(0, 1)
  expect neighbors.choose(download, edit rng) is none
  neighbors.note(1, need_of(0, []))
  expect neighbors.choose(download, edit rng) is not none
  neighbors.note(1, none)
  expect neighbors.choose(download, edit rng) is none
}

test "the neighbor that's furthest behind comes first" {
  var rng = random.new(1), neighbors = Neighbors.new()
  neighbors.note(1, need_of(1, []))
  neighbors.note(2, need_of(0, [1]))
  neighbors.note(3, need_of(0, [1, 2]))
  expect neighbors.choose(update_of(70), edit rng)?.target == 2
}

test "a full table makes room for each newcomer, and in the end forgets the silent" {
  var neighbors = Neighbors.new()
  for id in 0..3 * table_size {
    neighbors.note(id, need_of(0, []))
    expect neighbors.position(id) is not none and neighbors.entries.size == min(id + 1, table_size)
  }

  expect neighbors.entries.all(entry => entry.id >= table_size)
}

test "a car remembers 64 neighbors" {
  var neighbors = Neighbors.new()
  for id in 0..100 { neighbors.note(id, need_of(0, [])) }
  expect neighbors.entries.size == 64
}

test "each mixture is drawn afresh, so that two cars seldom send the same one" {
  download = update_of(32)
  var rng = random.new(1), neighbors = Neighbors.new(), recipes = Set<Recipe>()
  neighbors.note(1, need_of(0, []))
  for _ in 0..20 {
    choice = neighbors.choose(download, edit rng) else panic("the neighbor lacks everything")
    recipes.add(download.mix(choice.page, choice.pick).mixture.recipe)
  }

  expect recipes.size == 20
}

// Which neighbor is forgotten, and which is served first, both show in a run's output.
test "the table keeps the same neighbors in the same order as a plain list" (seed: Int) {
  var rng = random.new(seed)
  var neighbors = Neighbors.new()
  var model = List<(CarId, Size)>()
  var evicted = 0
  for page in 0..600 {
    id = rng.below(50) + (rng.below(3) << 16)
    found = model.find_where(entry => entry.0 == id)
    if rng.chance(0.1) {
      neighbors.note(id, none)
      if found is some(at) { _ = model.swap_remove(at) }
    } else {
      neighbors.note(id, need_of(page, []))
      if found is none and model.size == 64 {
        _ = model.swap_remove(evicted % 64)
        evicted += 1
      }

      if found is some(at) { model[at] = (id, page) } else { model.push((id, page)) }
    }

    expect neighbors.entries.map(entry => (entry.id, entry.need.page)) == model
  }

  expect evicted > 64
}
