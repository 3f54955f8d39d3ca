// The simulated air: who hears whom, who may send, and what gets lost.
import random { Rng }
import ./links { Links }
import ./lot { Lot, Move, Range }
import ./numbers { CarId, Slot }

// The chance that one listener misses one packet, whatever happens to the others.
pub type Loss = F64 where 0.0 <= it <= 1.0, "has to be from 0 to 1"

pub data Conditions { front_rows: Size, transmitter_loss: Loss, range: Range, car_loss: Loss }

pub type Radio {
  pub readonly conditions: Conditions,
  pub readonly lot: Lot,
  pub readonly front: List<CarId>,  // The cars that can hear the transmitter.
  links: List<Links>,
  last_busy: List<Slot?>,  // When each car last had a packet on the air around it.
}
  // The front rows and the links go by where the cars stand now.
  claim every id: CarId {
    @front.has(id)
      == (@conditions.transmitter_loss < 1.0 and @lot.is_in_front(@conditions.front_rows, id))
  }
  claim @links.size == @lot.spots.size
  claim every one: CarId, other: CarId {
    is_linked(@links, one, other) == @lot.are_in_range(@conditions.range, one, other)
  }

spec fn is_linked(links: [Links], one: CarId, other: CarId) -> Bool {
  one < links.size and links[one].cars.has(other)
}

pub fn Radio.new(lot: Lot, conditions: Conditions) -> Radio {
  Radio {
    conditions,
    lot,
    front: front_of(lot, conditions),
    links: List.filled_by(lot.spots.size, id => links_of(lot, conditions.range, id)),
    last_busy: List.filled_by(lot.spots.size, _ => none),
  }
}

fn front_of(lot: Lot, conditions: Conditions) -> List<CarId> {
  if conditions.transmitter_loss < 1.0 { lot.in_front(conditions.front_rows) } else { [] }
}

fn links_of(lot: Lot, range: Range, id: CarId) -> Links {
  claim every other: CarId { result.cars.has(other) == lot.are_in_range(range, id, other) }

  Links.of(if lot.is_parked(id) { lot.within(range, id) } else { [] })
}

// Makes a move that the lot allows, and returns the car that it's about. Only the links that
// change are touched, since a move would otherwise cost as much as laying out the whole lot.
pub fn Radio.apply(edit self, move: Move) -> CarId {
  id = @lot.apply(move) catch e { panic("a move wasn't checked: {e}") }
  if move.action is :arrive(_) {
    @links.push(Links.of([]))
    @last_busy.push(none)
  }

  @front = front_of(@lot, @conditions)
  relink(edit @links, id, links_of(@lot, @conditions.range, id))
  id
}

// Gives one car new links, and mends the other end of each that it loses or gains.
fn relink(edit links: List<Links>, id: CarId, after: Links) {
  proved require every other: CarId { is_linked(links, id, other) == is_linked(links, other, id) }
  claim links.size == old links.size
  claim every one: CarId, other: CarId {
    is_linked(links, one, other)
      == if one == id {
        after.cars.has(other)
      } else if other == id {
        after.cars.has(one)
      } else {
        is_linked(old links, one, other)
      }
  }

  before = copy links[id]
  for at, lost in before.cars {
    invariant every one: CarId, other: CarId {
      is_linked(links, one, other)
        == (is_linked(old links, one, other)
          and not (other == id and before.cars[..at].has(one) and not after.cars.has(one)))
    }

    if not after.has(lost) { links[lost].remove(id) }
  }

  for at, gained in after.cars {
    invariant every one: CarId, other: CarId {
      is_linked(links, one, other)
        == if other == id {
          after.cars.has(one) and (before.cars.has(one) or after.cars[..at].has(one))
        } else {
          is_linked(old links, one, other)
        }
    }

    if not before.has(gained) { links[gained].add(id) }
  }

  links[id] = after
}

// A car may send only if neither it nor any car in its range is sending or receiving in this slot.
// So packets never collide, and a mixture goes at most one hop in a slot.
pub fn Radio.is_clear(self, sender: CarId, now: Slot) -> Bool {
  @last_busy[sender] != now and @links[sender].cars.all(id => @last_busy[id] != now)
}

// Takes up the air around a car for this slot, and returns the cars that get its packet.
pub fn Radio.send(edit self, sender: CarId, now: Slot, edit rng: Rng) -> List<CarId> {
  require @is_clear(sender, now)
  proved require @lot.is_parked(sender)
  claim every id in result { @lot.are_in_range(@conditions.range, sender, id) }

  @last_busy[sender] = now
  for id in @links[sender].cars { @last_busy[id] = now }
  survivors(@links[sender].cars, @conditions.car_loss, edit rng)
}

// The cars that have any chance of getting a packet from this one.
pub fn Radio.audience(self, sender: CarId) -> [CarId] {
  if @conditions.car_loss < 1.0 { @links[sender].cars } else { [] }
}

// The cars that get one packet from the transmitter.
pub fn Radio.send_from_transmitter(self, edit rng: Rng) -> List<CarId> {
  claim every id in result { @lot.is_in_front(@conditions.front_rows, id) }

  survivors(@front, @conditions.transmitter_loss, edit rng)
}

fn survivors(listeners: [CarId], loss: Loss, edit rng: Rng) -> List<CarId> {
  claim every id in result { listeners.has(id) }

  var heard = List<CarId>()
  for id in listeners {
    if not rng.chance(loss) { heard.push(id) }
  }

  heard
}

// For each car, whether any chain of links leads to it from the transmitter or one of `sources`.
pub fn Radio.reachable(self, sources: [CarId] = []) -> List<Bool> {
  var is_reached = List.filled(@links.size, false), pending = copy @front
  pending.extend(sources)
  while pending.pop() is some(id) {
    if is_reached[id] { continue }
    is_reached[id] = true
    pending.extend(@audience(id).filter(next => not is_reached[next]))
  }

  is_reached
}
