// What a car believes that its neighbors lack, and the choice of what to send them.
import random { Rng }
import ./numbers { CarId }
import ./span { Pick, Recipe, Span, combined, width }
import ./update { Download }

// A car remembers this many neighbors, so its memory doesn't grow with the radio's range. One
// that's forgotten is remembered again when it next asks.
const table_size = 64

// The page that a car is working on, and what it can already derive of it.
pub data Need { page: Size, held: Span }

pub data Choice { target: CarId, page: Size, pick: Pick }

// Thousands of cars may hear one packet, so they share it until one of them comes to suppose more.
pub data Entry { id: CarId, need: Frozen<Need> }

// Has an entry for each neighbor that has been heard from, until it says that it has decoded.
pub type Neighbors {
  pub readonly entries: List<Entry>,
  // At a long range most senders have no entry. These show that without a read of `entries`, which
  // would wait for memory once for each car that hears each packet.
  tags: [u16; table_size],
  next_evicted: Size,  // A position in `entries`. It moves on, so that silent neighbors go too.
}
  claim @entries.size <= table_size
  claim every at, entry in @entries { @tags[at] == tag_of(entry.id) }
  claim every later in 0..@entries.size {
    every earlier in 0..later { @entries[earlier].id != @entries[later].id }
  }

fn tag_of(id: CarId) -> u16 { u16.wrap(id) }

// The car believes that this is the neighbor's need.
pub spec fn Neighbors.believes(self, id: CarId, need: Need) -> Bool {
  any entry in @entries { entry.id == id and entry.need.value == need }
}

pub spec fn Neighbors.has(self, id: CarId) -> Bool {
  any entry in @entries { entry.id == id }
}

pub spec fn Neighbors.appears_to_lack(self, id: CarId, page: Int, recipe: Recipe) -> Bool {
  any entry in @entries {
    entry.id == id and entry.need.page == page and not entry.need.held.can_build(recipe)
  }
}

pub spec fn Neighbors.is_useful(self, choice: Choice, download: Download) -> Bool {
  held = download.pages.get(choice.page) else return false
  @appears_to_lack(choice.target, choice.page, combined(held.span.rows, choice.pick, width))
}

// What's believed of a neighbor once it's supposed to have heard a mixture.
pub spec fn Need.follows(self, before: Need, page: Int, recipe: Recipe) -> Bool {
  opaque
  if before.page != page { return self == before }
  @page == page and @held.extends(before.held, recipe) and @held.can_build(recipe)
}

// A neighbor on an older version, or with none, lacks all of this one.
pub fn Need.everything() -> Need { Need { page: 0, held: Span.new() } }

// Some mixture from the download would be new to a neighbor with this need.
pub fn Need.is_helped_by(self, download: Download) -> Bool {
  download.pages[@page].span.pick_beyond(@held, 0) is not none
}

pub fn Neighbors.new() -> Neighbors {
  claim result.entries.size == 0

  Neighbors { entries: [], tags: [0; table_size], next_evicted: 0 }
}

fn Neighbors.position(self, id: CarId) -> Size? {
  claim if result is some(at) { at < @entries.size and @entries[at].id == id } else { not @has(id) }

  likely = try @tags[..@entries.size].find(tag_of(id))
  if @entries[likely].id == id { likely } else { @entries.find_where(entry => entry.id == id) }
}

// The last entry takes its place.
fn Neighbors.forget(edit self, at: Size) {
  require at < @entries.size

  @tags[at] = @tags[@entries.size - 1]
  _ = @entries.swap_remove(at)
}

// A neighbor's own word replaces whatever was assumed about it.
pub fn Neighbors.note(edit self, id: CarId, need: Frozen<Need>?) {
  claim if need is some(stated) { @believes(id, stated.value) } else { not @has(id) }

  // Another neighbor is forgotten only to make room.
  claim every entry in @entries { entry.id == id or (old @entries).has(entry) }
  claim every entry in old @entries {
    entry.id == id or @entries.has(entry) or @entries.size == table_size
  }

  if @position(id) is some(at) {
    if need is some(stated) { @entries[at].need = stated } else { @forget(at) }
    return
  }

  stated = need else return
  if @entries.size == table_size {
    @forget(@next_evicted)
    @next_evicted = (@next_evicted + 1) % table_size
  }

  @tags[@entries.size] = tag_of(id)
  @entries.push(Entry { id, need: stated })
}

// Supposes that a broadcast arrived. A neighbor that missed it will say so, and one that has fallen
// silent can't keep this car sending.
pub fn Neighbors.assume_heard(edit self, page: Size, recipe: Recipe) {
  claim @entries.size == old @entries.size
  claim every at, entry in @entries { entry.follows(old @entries[at], page, recipe) }

  for edit entry in @entries { entry.assume_heard(page, recipe) }
}

// Another car sent this to `target`, which spares this car from answering the same request.
pub fn Neighbors.overhear(edit self, target: CarId, page: Size, recipe: Recipe) {
  claim @entries.size == old @entries.size
  claim every at, entry in @entries {
    if entry.id == target {
      entry.follows(old @entries[at], page, recipe)
    } else {
      entry == old @entries[at]
    }
  }

  if @position(target) is some(at) { @entries[at].assume_heard(page, recipe) }
}

spec fn Entry.follows(self, before: Entry, page: Int, recipe: Recipe) -> Bool {
  @id == before.id and @need.value.follows(before.need.value, page, recipe)
}

fn Entry.assume_heard(edit self, page: Size, recipe: Recipe) {
  claim @follows(old self, page, recipe)

  if @need.page == page {
    @need.edit_value(need => { _ = need.held.add(recipe) })
  }
}

// Draws a fresh mixture that some neighbor appears to lack. The neighbor that's furthest behind
// comes first, since it's the least likely to have been helped by another car.
pub fn Neighbors.choose(self, download: Download, edit rng: Rng) -> Choice? {
  claim if result is some(choice) { @is_useful(choice, download) }

  var best: Choice? = none, least = (Int.max_value(), 0)
  drawn = rng.next()
  for entry in @entries {
    need = entry.need
    progress = (Int(need.page), need.held.rank())
    if progress >= least { continue }
    pick = download.pages[need.page].span.pick_beyond(need.held, drawn) else continue
    best = Choice { target: entry.id, page: need.page, pick }
    least = progress
  }

  best
}
