// What a car believes that its neighbors lack, and the choice of what to send them.
import random { Rng }
import ./span { Pick, Recipe, Span, combined, width }
import ./update { Download }

pub type CarId = Size

// A car remembers this many neighbors, so its memory doesn't grow with the radio's range. One
// that's forgotten is remembered again when it next asks.
const table_size = 64

// The page that a car is working on, and what it can already derive of it.
pub data Need { page: Size, held: Span }

pub data Choice { target: CarId, page: Size, pick: Pick }

// Has an entry for each neighbor that has been heard from, until it says that it has decoded.
pub type Neighbors {
  pub readonly needs: Map<CarId, Need>,
  next_evicted: Size,  // A position in `needs`. It moves on, so that silent neighbors go too.
}
  claim @needs.size <= table_size

pub spec fn Neighbors.appears_to_lack(self, id: CarId, page: Int, recipe: Recipe) -> Bool {
  @needs.get(id) is some(need) and need.page == page and not need.held.can_build(recipe)
}

pub spec fn Neighbors.is_useful(self, choice: Choice, download: Download) -> Bool {
  held = download.pages.get(choice.page) else return false
  @appears_to_lack(choice.target, choice.page, combined(held.span.rows, choice.pick, width))
}

// What's believed of a neighbor once it's supposed to have heard a mixture.
pub spec fn Need.follows(self, before: Need, page: Int, recipe: Recipe) -> Bool {
  opaque
  if before.page != page { return self == before }
  @page == page and @held.extends(before.held, recipe) and @held.can_build(recipe)
}

// A neighbor on an older version, or with none, lacks all of this one.
pub fn Need.everything() -> Need { Need { page: 0, held: Span.new() } }

// Some mixture from the download would be new to a neighbor with this need.
pub fn Need.is_helped_by(self, download: Download) -> Bool {
  download.pages[@page].span.pick_beyond(@held, 0) is not none
}

pub fn Neighbors.new() -> Neighbors {
  claim result.needs.size == 0

  Neighbors { needs: Map(), next_evicted: 0 }
}

// A neighbor's own word replaces whatever was assumed about it.
pub fn Neighbors.note(edit self, id: CarId, need: Need?) {
  claim @needs.get(id) == need

  // Another neighbor is forgotten only to make room.
  claim every other: CarId {
    if other != id and @needs.get(other) != (old @needs).get(other) {
      not @needs.has(other) and @needs.size == table_size
    }
  }

  reported = need else {
    @needs.swap_remove(id)
    return
  }

  if @needs.size == table_size and not @needs.has(id) {
    @needs.swap_remove(@needs.key_at(@next_evicted))
    @next_evicted = (@next_evicted + 1) % table_size
  }

  @needs[id] = reported
}

// Supposes that a broadcast arrived. A neighbor that missed it will say so, and one that has fallen
// silent can't keep this car sending.
pub fn Neighbors.assume_heard(edit self, page: Size, recipe: Recipe) {
  claim every id: CarId { @needs.has(id) == (old @needs).has(id) }
  claim every id, need in @needs { need.follows((old @needs)[id], page, recipe) }

  for _, edit need in @needs {
    invariant every id: CarId { @needs.has(id) == (old @needs).has(id) }
    invariant every id, noted in @needs {
      if _rest.has(id) {
        noted == (old @needs)[id]
      } else {
        noted.follows((old @needs)[id], page, recipe)
      }
    }

    if need.page == page { _ = need.held.add(recipe) }
  }
}

// Another car sent this to `target`, which spares this car from answering the same request.
pub fn Neighbors.overhear(edit self, target: CarId, page: Size, recipe: Recipe) {
  claim every id: CarId { @needs.has(id) == (old @needs).has(id) }
  claim every id, need in @needs {
    if id == target {
      need.follows((old @needs)[id], page, recipe)
    } else {
      need == (old @needs)[id]
    }
  }

  if edit @needs.get(target) is some(need) and need.page == page { _ = need.held.add(recipe) }
}

// Draws a fresh mixture that some neighbor appears to lack. The neighbor that's furthest behind
// comes first, since it's the least likely to have been helped by another car.
pub fn Neighbors.choose(self, download: Download, edit rng: Rng) -> Choice? {
  claim if result is some(choice) { @is_useful(choice, download) }

  var best: Choice? = none, least = (Int.max_value(), 0)
  drawn = rng.next()
  for target, need in @needs {
    invariant if best is some(choice) { @is_useful(choice, download) }

    progress = (Int(need.page), need.held.rank())
    if progress >= least { continue }
    pick = download.pages[need.page].span.pick_beyond(need.held, drawn) else continue
    best = Choice { target, page: need.page, pick }
    least = progress
  }

  best
}
