// Runs the transmitter and every car, slot by slot, until the last move has been made and nobody
// has anything more to send.
import random { Rng }
import ./car { Car, MixtureCost, Packet }
import ./lot { Lot, Move, Stay }
import ./neighbors { Need }
import ./numbers { CarId, Slot }
import ./outcome { CarOutcome, Fate, Outcome, Traffic }
import ./page { ByteCount }
import ./radio { Conditions, Radio }
import ./timesheet { Timesheet }
import ./transmitter { Transmitter }
import ./update { Download, Manifest, Release }

part stall

pub data Settings {
  conditions: Conditions,
  block_size: ByteCount,
  budget: Size,
  mixture_cost: MixtureCost,
  announcements: Size,
  release_gap: u32,  // The slots from one version's release to the next.
  seed: Int,
}

fn Settings.new_car(self, id: CarId) -> Car { Car.new(id, @budget, @announcements, @mixture_cost) }

pub type Network {
  settings: Settings,
  releases: List<Release>,
  released: Size,  // How many versions have gone on the air, which is also the newest one's number.
  moves: List<Move>,
  moves_made: Size,
  transmitter: Transmitter?,
  cars: List<Car>,
  radio: Radio,
  rng: Rng,
  now: Slot,
  turns: List<Slot?>,  // Each car's `next_turn`, kept side by side so that they're quick to scan.
  traffic: List<Traffic>,
  transmitter_traffic: Traffic,
  timesheet: Timesheet,
  stall_watch: StallWatch,
}
  claim every index, release in @releases { release.version == index + 1 }

  // Every version that's about has been released, and is cut into blocks in only one way.
  claim @released <= @releases.size
  claim if @transmitter is some(transmitter) {
    is_released(transmitter.on_air.manifest, @released, @settings)
  }
  claim every parked in @cars {
    if parked.download is some(download) { is_released(download.manifest, @released, @settings) }
  }

  // All that the transmitter and the cars hold was made from the version whose number it bears.
  claim every release in @releases {
    if @transmitter is some(transmitter) { transmitter.on_air.agrees_with(release) }
  }
  claim every release in @releases {
    every parked in @cars { parked.agrees_with(release) }
  }

  // Every car that was ever in the lot has one entry, and one that has left waits for no turn.
  claim @cars.size == @radio.lot.spots.size and @turns.size == @cars.size
  claim every id, turn in @turns { turn is none or @radio.lot.is_parked(id) }
  claim @moves_made <= @moves.size
  claim identical(@radio.conditions, @settings.conditions)

  // Every packet that a car has sent is counted, and paid for.
  claim @traffic.size == @cars.size
  claim every id, parked in @cars {
    parked.budget == @settings.budget
      and parked.mixture_cost == @settings.mixture_cost
      and parked.spent == @settings.mixture_cost * @traffic[id].mixtures() + @traffic[id].reports
  }

  // A car has a time exactly when it has decoded the last version.
  claim @timesheet.by_version.size == @releases.size and @timesheet.by_car.size == @cars.size
  claim every id, parked in @cars {
    (@timesheet.by_car[id] is not none)
      == (parked.version() == @releases.size and parked.has_decoded())
  }

spec fn is_released(manifest: Manifest, released: Int, settings: Settings) -> Bool {
  1 <= manifest.version <= released
    and manifest.block_size == min(settings.block_size, manifest.size)
}

// The cars so far, and those that have yet to arrive.
spec fn Network.final_car_count(self) -> Int {
  @cars.size + @moves[@moves_made..].count(move => move.action is :arrive(_))
}

// A car that has left is gone for good, and neither sends nor hears.
spec fn Network.leaves_the_gone_alone(self, before: Network) -> Bool {
  @cars.size >= before.cars.size and every id, parked in before.cars {
    if not before.radio.lot.is_parked(id) {
      not @radio.lot.is_parked(id) and identical(@cars[id], parked)
    }
  }
}

// At any point in any run, whatever a car decodes is the version that it takes it for.
pub proof fn cars_decode_the_original(network: Network, parked: Car, release: Release) {
  require network.cars.has(parked), network.releases.has(release)
  claim if parked.version() == release.version and parked.decoded() is some(bytes) {
    bytes == release.bytes
  }
}

// The updates are versions 1, 2 and so on. The moves have to be ones that `moves.parse` accepts.
pub fn run(lot: Lot, updates: [List<u8>], settings: Settings, moves: [Move] = []) -> Outcome {
  require updates.size >= 1, updates.all(bytes => bytes.size >= 1)
  claim result.cars.size == lot.spots.size + moves.count(move => move.action is :arrive(_))
  claim result.cars.size == result.lot.spots.size

  // A car has spent the cost of each of its mixtures and 1 for each report, and no more than it
  // had.
  claim every each_car in result.cars {
    each_car.spent == settings.mixture_cost * each_car.traffic.mixtures() + each_car.traffic.reports
  }

  claim every each_car in result.cars { each_car.spent <= settings.budget }
  claim every each_car in result.cars {
    each_car.is_at_battery_limit == (each_car.spent == settings.budget)
  }

  // All that a car holds was mixed from the one update whose number it bears.
  claim result.downloads.size == result.cars.size
  claim every download in result.downloads {
    if download is some(held) {
      1 <= held.manifest.version <= updates.size
        and held.is_from(updates[held.manifest.version - 1])
    }
  }

  // A car that holds all of a version decodes that update's bytes.
  claim every held: Download {
    if held.decoded() returns bytes {
      if result.downloads.has(held) and held.is_complete() {
        bytes == updates[held.manifest.version - 1]
      }
    }
  }

  // A car counts as decoded exactly when it holds all of the last version. Any other has left
  // early if it's gone, and otherwise is incomplete exactly when it has started on that version.
  claim every id, each_car in result.cars {
    if result.downloads[id] is some(held)
        and held.manifest.version == updates.size
        and held.is_complete() {
      each_car.fate is :decoded(_)
    } else if not result.lot.is_parked(id) {
      each_car.fate is :left_early
    } else if result.downloads[id]?.manifest.version == updates.size {
      each_car.fate is :incomplete
    } else {
      each_car.fate is :never_told | :out_of_reach
    }
  }

  claim result.decoding_times.size == updates.size
  claim result.decoding_times[updates.size - 1].size
    == result.cars.count(each_car => each_car.fate is :decoded(_))

  var network = Network.new(lot, updates, settings, moves)
  while network.step() {
    invariant network.final_car_count()
      == lot.spots.size + moves.count(move => move.action is :arrive(_))
  }

  network.outcome()
}

fn Network.new(lot: Lot, updates: [List<u8>], settings: Settings, moves: [Move] = []) -> Network {
  claim result.releases.size == updates.size
  claim every at, bytes in updates { result.releases[at].bytes == bytes }

  car_count = lot.spots.size
  Network {
    settings,
    releases: List.filled_by(updates.size, at => Release { version: at + 1, bytes: updates[at] }),
    released: 0,
    moves,
    moves_made: 0,
    transmitter: none,
    cars: List.filled_by(car_count, id => settings.new_car(id)),
    radio: Radio.new(lot, settings.conditions),
    rng: random.new(settings.seed),
    now: 0,
    turns: List.filled_by(car_count, _ => none),
    traffic: List.filled(car_count, Traffic {}),
    transmitter_traffic: Traffic {},
    timesheet: Timesheet.new(settings.release_gap, updates.size, car_count),
    stall_watch: StallWatch {},
  }
}

// Runs the next slot in which anything can happen. Returns false if there's none.
fn Network.step(edit self) -> Bool {
  claim @releases == old @releases
  claim @leaves_the_gone_alone(old self)
  claim @final_car_count() == (old self).final_car_count()
  claim result or @moves_made == @moves.size

  @now = @next_busy_slot() else return false
  @release_due_versions()
  @make_due_moves()
  @share_the_air()

  // This follows the cars, so that none passes on a mixture in the slot that it arrives in.
  if @is_transmitter_needed() { @run_transmitter() }
  @now += 1
  @end_if_stalled()
  true
}

fn Network.release_due_versions(edit self) {
  while @next_release() == @now {
    @transmitter = Transmitter.new(@releases[@released], @settings.block_size)
    @released += 1
  }
}

fn Network.make_due_moves(edit self) {
  claim @leaves_the_gone_alone(old self)
  claim @final_car_count() == (old self).final_car_count()

  while @next_move() == @now { @make_move() }
}

// The cars that want this slot try for it in random order, and each gets it if the air is clear.
fn Network.share_the_air(edit self) {
  claim @leaves_the_gone_alone(old self)

  var contenders = List<CarId>()
  for id in @radio.lot.present {
    if @turns[id] is some(due) and due <= @now { contenders.push(id) }
  }

  @rng.shuffle(edit contenders)
  for id in contenders {
    if @radio.is_clear(id, @now) { @give_turn(id) }
  }
}

fn Network.next_release(self) -> Slot? {
  if @released < @releases.size { @timesheet.release_slot(@released + 1) } else { none }
}

fn Network.next_move(self) -> Slot? { @moves.get(@moves_made)?.slot }

fn Network.make_move(edit self) {
  // No car's holdings or spending change, and an arrival has neither.
  claim every id, parked in @cars {
    if id < old @cars.size {
      parked.download == old @cars[id].download and parked.spent == old @cars[id].spent
    } else {
      parked.download is none and parked.spent == 0
    }
  }

  claim @leaves_the_gone_alone(old self)
  claim @final_car_count() == (old self).final_car_count()

  move = @moves[@moves_made]
  @moves_made += 1
  id = @radio.apply(move)
  if move.action is :leave(_) {
    @turns[id] = none
    return
  }

  if move.action is :arrive(_) {
    @cars.push(@settings.new_car(id))
    @turns.push(none)
    @traffic.push(Traffic {})
    @timesheet.add_car()
    @cars[id].arrive(@now)
  } else {
    @cars[id].change_bay(@now)
  }

  @turns[id] = @cars[id].next_turn()
}

fn Network.next_busy_slot(self) -> Slot? {
  if @is_transmitter_needed() { return @now }
  var earliest = @next_release()
  if @next_move() is some(slot) { earliest = min(slot, earliest else slot) }
  for id in @radio.lot.present {
    due = @turns[id] else continue
    if due <= @now { return @now }
    earliest = min(due, earliest else due)
  }

  earliest
}

// Once the front rows have decoded what's on the air, more of it would change nothing.
fn Network.is_transmitter_needed(self) -> Bool {
  @released > 0
    and @radio.front.any(id => @cars[id].version() != @released or not @cars[id].has_decoded())
}

fn Network.run_transmitter(edit self) {
  claim every id, parked in @cars {
    identical(parked, old @cars[id]) or @radio.lot.is_in_front(@radio.conditions.front_rows, id)
  }

  edit transmitter = @transmitter else panic("a version has been released")
  coded = transmitter.broadcast(edit @rng)
  listeners = @radio.send_from_transmitter(edit @rng)
  @transmitter_traffic.count_mixture(listeners.size)
  is_stored = @deliver(listeners, (edit listener, now) => listener.hear_mixture(coded, now))
  if is_stored { @transmitter_traffic.mark_useful() }
}

fn Network.give_turn(edit self, sender: CarId) {
  proved require @radio.lot.is_parked(sender)
  claim identical(@radio.lot, old @radio.lot)
  claim every id, parked in @cars {
    identical(parked, old @cars[id])
      or id == sender
      or @radio.lot.are_in_range(@radio.conditions.range, sender, id)
  }

  sent = @cars[sender].take_turn(@now, edit @rng)
  @turns[sender] = @cars[sender].next_turn()
  packet = sent else return
  listeners = @radio.send(sender, @now, edit @rng)
  edit traffic = @traffic[sender]
  if packet.offer is none {
    traffic.reports += 1
    @stall_watch.count_report()
  } else {
    traffic.count_mixture(listeners.size)
    if packet.need is not none { traffic.early += 1 }
  }

  is_stored = @deliver(listeners, (edit listener, now) => listener.hear(packet, now))
  if is_stored { @traffic[sender].mark_useful() }
}

// Has each listener hear a packet, and returns whether any of them stored a mixture from it.
inline fn Network.deliver(edit self, listeners: [CarId], hear: fn(edit Car, Slot) -> Bool) -> Bool {
  var is_stored = false
  for id in listeners {
    if hear(edit @cars[id], @now) {
      is_stored = true
      record_decoding(edit @timesheet, id, @cars[id], @radio.lot.stays[id], @releases, @now)
    }

    @turns[id] = @cars[id].next_turn()
  }

  is_stored
}

// The car has just stored a mixture, which may have been the last that it needed.
fn record_decoding(
  edit timesheet: Timesheet,
  id: CarId,
  parked: Car,
  stay: Stay,
  releases: [Release],
  now: Slot,
) {
  proved require id < timesheet.by_car.size and timesheet.by_car[id] is none

  if not parked.has_decoded() { return }
  version = parked.version() else panic("a car that has decoded has a version")
  if parked.decoded() != releases[version - 1].bytes { panic("a car decoded the wrong bytes") }
  timesheet.record(id, version, now, stay.arrived)
}

fn Network.fate(self, id: CarId, is_reachable: Bool) -> Fate {
  if @timesheet.by_car[id] is some(time) { return :decoded(time) }
  if not @radio.lot.is_parked(id) { return :left_early }
  if @cars[id].version() == @releases.size { return :incomplete }
  if is_reachable { :never_told } else { :out_of_reach }
}

// The cars that have started on the last version. One that has left has no links, so reaches
// nobody.
fn Network.sources(self) -> List<CarId> {
  @cars.filter_map(parked => if parked.version() == @releases.size { parked.id } else { none })
}

fn Network.outcome(self) -> Outcome {
  claim result.downloads == @cars.map(parked => parked.download)
  claim result.decoding_times.last()?.size
    == result.cars.count(each_car => each_car.fate is :decoded(_))

  reachable = @radio.reachable(@sources())
  cars = List.filled_by(@cars.size, id => CarOutcome {
    fate: @fate(id, reachable[id]),
    traffic: @traffic[id],
    spent: @cars[id].spent,
    is_at_battery_limit: @cars[id].spent == @cars[id].budget,
  })

  prove cars.count(each_car => each_car.fate is :decoded(_))
    == @timesheet.by_car.count(time => time is not none)

  Outcome {
    lot: @radio.lot,
    cars,
    transmitter: @transmitter_traffic,
    decoding_times: @timesheet.by_version.map(times => times.sorted()),
    downloads: proof_only(@cars.map(parked => parked.download)),
  }
}
