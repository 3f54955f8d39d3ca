// Runs the transmitter and every car, slot by slot, until nobody has anything more to send.
import random { Rng }
import ./car { Car }
import ./lot { Lot }
import ./neighbors { CarId }
import ./outcome { CarOutcome, Fate, Outcome, Traffic }
import ./page { ByteCount }
import ./radio { Conditions, Radio }
import ./timer { Slot }
import ./transmitter { Transmitter }
import ./update { Release }

pub data Settings {
  conditions: Conditions,
  block_size: ByteCount,
  budget: Size,
  announcements: Size,
  release_gap: u32,  // The slots from one version's release to the next.
  seed: Int,
}

pub type Network {
  settings: Settings,
  releases: List<Release>,
  released: Size,  // How many versions have gone on the air, which is also the newest one's number.
  transmitter: Transmitter?,
  cars: List<Car>,
  radio: Radio,
  rng: Rng,
  now: Slot,
  turns: List<Slot?>,  // Each car's `next_turn`, kept side by side so that they're quick to scan.
  decoded_in: List<Slot?>,  // How long each car took over the last version.
  traffic: List<Traffic>,
  transmitter_traffic: Traffic,
  decoding_times: List<List<Slot>>,
}
  claim every index, release in @releases { release.version == index + 1 }

  // All that the transmitter and the cars hold was made from the version whose number it bears.
  claim every release in @releases {
    if @transmitter is some(transmitter) { transmitter.on_air.agrees_with(release) }
  }
  claim every release in @releases {
    every parked in @cars { parked.agrees_with(release) }
  }

  // Every packet that a car has sent is counted.
  claim @traffic.size == @cars.size
  claim every id, parked in @cars {
    parked.budget == @settings.budget and parked.sent == @traffic[id].total()
  }

// At any point in any run, whatever a car decodes is the version that it takes it for.
pub proof fn cars_decode_the_original(network: Network, parked: Car, release: Release) {
  require network.cars.has(parked), network.releases.has(release)
  claim if parked.version() == release.version and parked.decoded() is some(bytes) {
    bytes == release.bytes
  }
}

// The updates are versions 1, 2 and so on.
pub fn run(lot: Lot, updates: [List<u8>], settings: Settings) -> Outcome {
  require updates.size >= 1, updates.all(bytes => bytes.size >= 1)
  claim result.cars.size == lot.spots.size
  claim every each_car in result.cars { each_car.traffic.total() <= settings.budget }

  var network = Network.new(lot, updates, settings)
  while network.step() {}
  network.outcome()
}

fn Network.new(lot: Lot, updates: [List<u8>], settings: Settings) -> Network {
  car_count = lot.spots.size
  Network {
    settings,
    releases: List.filled_by(updates.size, at => Release { version: at + 1, bytes: updates[at] }),
    released: 0,
    transmitter: none,
    cars: List.filled_by(car_count, id => Car.new(id, settings.budget, settings.announcements)),
    radio: Radio.new(lot, settings.conditions),
    rng: random.new(settings.seed),
    now: 0,
    turns: List.filled_by(car_count, _ => none),
    decoded_in: List.filled_by(car_count, _ => none),
    traffic: List.filled(car_count, Traffic {}),
    transmitter_traffic: Traffic {},
    decoding_times: List.filled(updates.size, List<Slot>()),
  }
}

// Runs the next slot in which anything can happen. Returns false if there's none.
fn Network.step(edit self) -> Bool {
  @now = @next_busy_slot() else return false
  while @next_release() == @now {
    @transmitter = Transmitter.new(@releases[@released], @settings.block_size)
    @released += 1
  }

  var contenders = List<CarId>()
  for id, turn in @turns {
    if turn is some(due) and due <= @now { contenders.push(id) }
  }

  @rng.shuffle(edit contenders)
  for id in contenders {
    if @radio.is_clear(id, @now) { @give_turn(id) }
  }

  // This comes last, so that no car passes on a mixture in the slot that it arrives in.
  if @is_transmitter_needed() { @run_transmitter() }
  @now += 1
  true
}

fn Network.release_slot(self, index: Size) -> Slot { index * Int(@settings.release_gap) }

fn Network.next_release(self) -> Slot? {
  if @released < @releases.size { @release_slot(@released) } else { none }
}

fn Network.next_busy_slot(self) -> Slot? {
  if @is_transmitter_needed() { return @now }
  var earliest = @next_release()
  for turn in @turns {
    due = turn else continue
    if due <= @now { return @now }
    earliest = min(due, earliest else due)
  }

  earliest
}

// Once the front rows have decoded what's on the air, more of it would change nothing.
fn Network.is_transmitter_needed(self) -> Bool {
  @released > 0
    and @radio.front.any(id => @cars[id].version() != @released or not @cars[id].has_decoded())
}

fn Network.run_transmitter(edit self) {
  edit transmitter = @transmitter else panic("a version has been released")
  coded = transmitter.broadcast(edit @rng)
  listeners = @radio.send_from_transmitter(edit @rng)
  var storers = List<CarId>()
  for id in listeners {
    if @cars[id].hear_mixture(coded, @now) { storers.push(id) }
  }

  @transmitter_traffic.count_mixture(listeners.size, storers.size)
  @after_delivery(listeners, storers)
}

fn Network.give_turn(edit self, sender: CarId) {
  sent = @cars[sender].take_turn(@now, edit @rng)
  @turns[sender] = @cars[sender].next_turn()
  packet = sent else return
  listeners = @radio.send(sender, @now, edit @rng)
  var storers = List<CarId>()
  for id in listeners {
    if @cars[id].hear(packet, @now) { storers.push(id) }
  }

  edit traffic = @traffic[sender]
  if packet.offer is none {
    traffic.reports += 1
  } else {
    traffic.count_mixture(listeners.size, storers.size)
    if packet.need is not none { traffic.early += 1 }
  }

  @after_delivery(listeners, storers)
}

fn Network.after_delivery(edit self, listeners: [CarId], storers: [CarId]) {
  for id in listeners { @turns[id] = @cars[id].next_turn() }
  for id in storers {
    if @cars[id].has_decoded() { @record_decoding(id) }
  }
}

fn Network.record_decoding(edit self, id: CarId) {
  index = (@cars[id].version() else panic("a car that has decoded has a version")) - 1
  if @cars[id].decoded() != @releases[index].bytes { panic("a car decoded the wrong bytes") }
  time = @now + 1 - @release_slot(index)
  @decoding_times[index].push(time)
  if index == @releases.size - 1 { @decoded_in[id] = time }
}

fn Network.fate(self, id: CarId, is_reachable: Bool) -> Fate {
  if @decoded_in[id] is some(time) { return :decoded(time) }
  if @cars[id].version() == @releases.size { return :incomplete }
  if is_reachable { :never_told } else { :out_of_reach }
}

fn Network.outcome(self) -> Outcome {
  reachable = @radio.reachable()
  cars = List.filled_by(@cars.size, id => CarOutcome {
    fate: @fate(id, reachable[id]),
    traffic: @traffic[id],
    is_spent: @cars[id].sent == @cars[id].budget,
  })

  Outcome { cars, transmitter: @transmitter_traffic, decoding_times: @decoding_times }
}
