// A slow, plain version of `network.run`, to test it against. It drives the same cars and radio,
// but it visits every slot, it builds a new radio after each move, and it works out the outcome
// afterwards, from a log of what it saw the cars hold. Keep it apart from network.stet, or one slip
// would change both.
import random { Rng }
import ./car { Car }
import ./lot { Lot, Move }
import ./network { Settings }
import ./numbers { CarId, Slot }
import ./outcome { CarOutcome, Fate, Outcome, Traffic }
import ./radio { Conditions, Radio }
import ./transmitter { Transmitter }
import ./update { Release, Version }

type Kind = useful | redundant | unheard | report

// `sender` is none for the transmitter.
data Transmission { sender: CarId?, kind: Kind, is_early: Bool }
data Decoding { id: CarId, version: Version, slot: Slot }

type World {
  updates: List<List<u8>>,
  lot: Lot,
  cars: List<Car>,
  radio: Radio,
  rng: Rng,
  now: Slot = 0,
  transmissions: List<Transmission> = [],
  decodings: List<Decoding> = [],
}

pub fn plain_run(lot: Lot, updates: [List<u8>], settings: Settings, moves: [Move] = []) -> Outcome {
  var world = World {
    updates: copy updates,
    lot,
    cars: List.filled_by(
      lot.spots.size,
      id => Car.new(id, settings.budget, settings.announcements, settings.mixture_cost),
    ),
    radio: Radio.new(lot, settings.conditions),
    rng: random.new(settings.seed),
  }

  gap = Int(settings.release_gap)
  var on_air: Transmitter? = none
  loop {
    for index, bytes in updates {
      if world.now == index * gap {
        on_air = Transmitter.new(Release { version: index + 1, bytes }, settings.block_size)
      }
    }

    for move in moves {
      if move.slot == world.now { world.make(move, on_air?.on_air.manifest.version, settings) }
    }

    world.let_cars_send()
    edit transmitter = on_air else panic("the first version is released in slot 0")
    if not world.front_has(transmitter.on_air.manifest.version) {
      world.broadcast(edit transmitter)
    } else if world.now >= (updates.size - 1) * gap
        and moves.all(move => move.slot <= world.now)
        and world.present().all(id => world.cars[id].next_turn() is none) {
      return world.outcome(world.reachable(settings.conditions), settings)
    }

    world.now += 1
  }
}

fn World.make(edit self, move: Move, newest: Version?, settings: Settings) {
  id = @lot.apply(move)
  @radio = Radio.new(@lot, settings.conditions)
  match move.action {
    :arrive(_) => {
      @cars.push(Car.new(id, settings.budget, settings.announcements, settings.mixture_cost))
      @cars[id].arrive(@now)
    }
    // The slot of a move may matter only if the car hasn't started on the newest version released.
    // So any other is told just that it has arrived.
    :move(_, _) => if @cars[id].version() == newest {
      @cars[id].arrive(@now)
    } else {
      @cars[id].change_bay(@now)
    }
    :leave(_) => {}
  }
}

// The cars that stand in some bay.
fn World.present(self) -> List<CarId> { @lot.rows.flatten().filter_map(bay => bay).sorted() }

fn World.has(self, id: CarId, version: Version) -> Bool {
  @decodings.any(decoding => decoding.id == id and decoding.version == version)
}

fn World.front_has(self, version: Version) -> Bool { @radio.front.all(id => @has(id, version)) }

fn World.let_cars_send(edit self) {
  var contenders = List<CarId>()
  for id in @present() {
    if @cars[id].next_turn() is some(due) and due <= @now { contenders.push(id) }
  }

  @rng.shuffle(edit contenders)
  for sender in contenders {
    if not @radio.is_clear(sender, @now) { continue }
    packet = @cars[sender].take_turn(@now, edit @rng) else continue
    listeners = @radio.send(sender, @now, edit @rng)
    before = listeners.map(id => holding(@cars[id]))
    for id in listeners { _ = @cars[id].hear(packet, @now) }
    kind = if packet.offer is none { :report } else { @judge(listeners, before) }
    is_early = kind != :report and @cars[sender].decoded() is none
    @transmissions.push(Transmission { sender, kind, is_early })
    @look_for_decodings(listeners)
  }
}

fn World.broadcast(edit self, edit transmitter: Transmitter) {
  coded = transmitter.broadcast(edit @rng)
  listeners = @radio.send_from_transmitter(edit @rng)
  before = listeners.map(id => holding(@cars[id]))
  for id in listeners { _ = @cars[id].hear_mixture(coded, @now) }
  @transmissions.push(Transmission {
    sender: none,
    kind: @judge(listeners, before),
    is_early: false,
  })

  @look_for_decodings(listeners)
}

// The version of the mixtures that a car holds, and how many it has.
fn holding(parked: Car) -> (Version, Int)? {
  download = try parked.download
  count = download.pages.sum(held => held.span.rank())
  if count == 0 { none } else { (download.manifest.version, count) }
}

fn World.judge(self, listeners: [CarId], before: [(Version, Int)?]) -> Kind {
  for at, id in listeners {
    if holding(@cars[id]) is some(held) and before[at] != held { return :useful }
  }

  if listeners.is_empty() { :unheard } else { :redundant }
}

// A car has decoded once it gives the bytes of the file that its version stands for.
fn World.look_for_decodings(edit self, listeners: [CarId]) {
  for id in listeners {
    version = @cars[id].version() else continue
    if not @has(id, version) and @cars[id].decoded() == @updates[version - 1] {
      @decodings.push(Decoding { id, version, slot: @now })
    }
  }
}

fn World.reachable(self, conditions: Conditions) -> List<Bool> {
  present = @present()
  var is_reached = List.filled(@cars.size, false)
  for id in present {
    is_in_front = @lot.spots[id].row < conditions.front_rows and conditions.transmitter_loss != 1.0
    is_reached[id] = is_in_front or @cars[id].version() == @updates.size
  }

  if conditions.car_loss == 1.0 { return is_reached }
  for _ in present {
    for id in present {
      if @lot.within(conditions.range, id).any(other => is_reached[other]) { is_reached[id] = true }
    }
  }

  is_reached
}

fn World.traffic_of(self, sender: CarId?) -> Traffic {
  sent = @transmissions.filter(each_one => each_one.sender == sender)
  Traffic {
    useful: sent.count(each_one => each_one.kind == :useful),
    redundant: sent.count(each_one => each_one.kind == :redundant),
    unheard: sent.count(each_one => each_one.kind == :unheard),
    reports: sent.count(each_one => each_one.kind == :report),
    early: sent.count(each_one => each_one.is_early),
  }
}

fn World.spent_by(self, id: CarId, settings: Settings) -> Size {
  sent = @transmissions.filter(each_one => each_one.sender == id)
  sent.sum(each_one => if each_one.kind == :report { 1 } else { Int(settings.mixture_cost) })
}

fn World.outcome(self, is_reachable: [Bool], settings: Settings) -> Outcome {
  var fates: List<Fate> = is_reachable.map(it_is => if it_is { :never_told } else { :out_of_reach })
  for id, parked in @cars {
    if parked.version() == @updates.size { fates[id] = :incomplete }
    if not @present().has(id) { fates[id] = :left_early }
  }

  var decoding_times = List.filled(@updates.size, List<Slot>())
  for decoding in @decodings {
    released_in = (decoding.version - 1) * Int(settings.release_gap)
    arrived_in = @lot.stays[decoding.id].arrived else 0
    time = decoding.slot - max(released_in, arrived_in) + 1  // The first and last slots both count.
    decoding_times[decoding.version - 1].push(time)
    decoding_times[decoding.version - 1].sort()
    if decoding.version == @updates.size { fates[decoding.id] = :decoded(time) }
  }

  cars = List.filled_by(@cars.size, id => CarOutcome {
    fate: fates[id],
    traffic: @traffic_of(id),
    spent: @spent_by(id, settings),
    is_at_battery_limit: @spent_by(id, settings) == settings.budget,
  })

  Outcome { lot: @lot, cars, transmitter: @traffic_of(none), decoding_times }
}
