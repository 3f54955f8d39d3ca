import ./lot { Spot }
import ./moves as moves_file
import ./plain_run { plain_run }
import ./radio { Loss }
import ./random_moves { random_moves }

// ---- Inputs and outcomes ----

fn settings_with(budget: Size = 10_000, loss: Loss = 0.0, seed: Int = 1) -> Settings {
  Settings {
    conditions: Conditions { front_rows: 1, transmitter_loss: loss, range: 1.5, car_loss: loss },
    block_size: 2,
    budget,
    mixture_cost: 1,
    announcements: 8,
    release_gap: 0,
    seed,
  }
}

fn bytes_of(size: Size, seed: Int = 0) -> List<u8> { random.new(seed).bytes(size) }

// All that a run is given.
data Inputs { lot: Lot, updates: List<List<u8>>, settings: Settings, moves: List<Move> = [] }

fn Inputs.network(self) -> Network { Network.new(@lot, @updates, @settings, @moves) }
fn Inputs.outcome(self) -> Outcome { run(@lot, @updates, @settings, @moves) }
fn Inputs.plain_outcome(self) -> Outcome { plain_run(@lot, @updates, @settings, @moves) }

// The network as the run leaves it, for tests that look inside the cars.
fn Inputs.finished_network(self) -> Network {
  var network = @network()
  while network.step() {}
  network
}

fn Inputs.with_one_version(self) -> Inputs { Inputs { ..self, updates: copy @updates[..1] } }

fn Inputs.with_battery_to_spare(self) -> Inputs {
  Inputs { ..self, settings: Settings { ..@settings, budget: 100_000 * @settings.mixture_cost } }
}

fn run_with_moves(layout: Str, file: Str, updates: [List<u8>], settings: Settings) -> Outcome {
  parked = lot.parse(layout)
  run(parked, updates, settings, moves_file.parse(file, parked))
}

// All that the output is made from. An Outcome has no `==`, since one field is only for proofs.
fn facts(outcome: Outcome) -> (Lot, List<CarOutcome>, Traffic, List<List<Slot>>) {
  (outcome.lot, outcome.cars, outcome.transmitter, outcome.decoding_times)
}

fn fates(outcome: Outcome) -> List<Fate> { outcome.cars.map(each_car => each_car.fate) }

// ---- Generated inputs ----

type Side = Int where 1 <= it <= 5
type UpdateSize = Int where 1 <= it <= 150
type Tenths = Int where 0 <= it <= 10
type SmallCost = Int where 1 <= it <= 20

data Scene {
  rows: Side,
  bays: Side,
  first_size: UpdateSize,
  later_sizes: [UpdateSize?; 2],
  budget: u8,
  mixture_cost: SmallCost?,
  release_gap: u8,
  transmitter_loss: Tenths,
  car_loss: Tenths,
  seed: Int,
}

fn Scene.inputs(self) -> Inputs {
  var rng = random.new(@seed), layout = "#"
  for _ in 0..@rows {
    for _ in 0..@bays {
      layout.add(if rng.chance(0.8) { "#" } else { "." })
    }

    layout.add("\n")
  }

  var updates: List<List<u8>> = [rng.bytes(@first_size)]
  for later in @later_sizes {
    if later is some(size) { updates.push(rng.bytes(size)) }
  }

  conditions = Conditions {
    front_rows: 1,
    transmitter_loss: F64(@transmitter_loss) / 10.0,
    range: 1.5,
    car_loss: F64(@car_loss) / 10.0,
  }

  settings = Settings {
    ..settings_with(budget: @budget, seed: @seed),
    conditions,
    mixture_cost: @mixture_cost else 1,
    release_gap: @release_gap,
  }

  Inputs { lot: lot.parse(layout), updates, settings }
}

fn Scene.inputs_with_moves(self) -> Inputs {
  var rng = random.new(@seed ^ 1)
  inputs = @inputs()
  Inputs { ..inputs, moves: random_moves(inputs.lot, 40, edit rng) }
}

// One car is put out of reach before any second version, and another arrives there. Once the lot is
// quiet, they're fetched and moved about within a few slots.
fn hasty_moves(start: Lot, edit rng: Rng) -> List<Move> {
  var spots = [Spot { row: 4, bay: 0 }, Spot { row: 4, bay: 2 }], slot = 5000
  var moves: List<Move> = [
    Move { slot: 500, action: :move(Spot { row: 0, bay: 0 }, spots[0]) },
    Move { slot: 500, action: :arrive(spots[1]) },
  ]

  var parked = copy start
  for move in moves { _ = parked.apply(move) }
  for _ in 0..2 + rng.below(6) {
    (which, to) = (rng.below(2), Spot { row: rng.below(2), bay: rng.below(5) })
    move = Move { slot, action: :move(spots[which], to) }
    _ = parked.apply(move) catch _ { continue }
    moves.push(move)
    spots[which] = to
    slot += 1 + rng.below(2)
  }

  moves
}

fn hasty_inputs(edit rng: Rng, loss: Loss) -> Inputs {
  front = List.filled_by(4, _ => if rng.chance(0.5) { "#" } else { "." }).join("")
  parked = lot.parse("#{front}\n.....\n\n\n...")
  updates = List.filled_by(1 + rng.below(2), _ => rng.bytes(1 + rng.below(3)))
  usual = settings_with(loss: loss, seed: rng.below(1 << 32))
  announcements = if rng.chance(0.8) { 1 } else { 2 }
  settings = Settings { ..usual, announcements, release_gap: 1000 }
  Inputs { lot: parked, updates, settings, moves: hasty_moves(parked, edit rng) }
}

// ---- How an update spreads ----

test "one block moves down a line of cars: an announcement, a request and a mixture for each hop" {
  outcome = run(lot.parse("#\n#\n#"), [bytes_of(1)], settings_with())
  expect fates(outcome) == [:decoded(1), :decoded(4), :decoded(7)]
  expect outcome.cars.map(each_car => each_car.traffic.useful) == [1, 1, 0]
  expect outcome.cars.all(each_car => each_car.traffic.useless() == 0)
  expect outcome.transmitter == Traffic { useful: 1 }
}

test "an update of several pages crosses a lossy lot, and cars relay before they decode" {
  settings = settings_with(loss: each(0.0, 0.3, 0.7), seed: each(1, 2))
  outcome = run(lot.parse("####\n".repeat(8)), [bytes_of(301)], settings)
  expect outcome.decoding_times[0].size == 32
  expect outcome.cars.sum(each_car => each_car.traffic.early) > 0
}

test "every car decodes in a lot where each has more neighbors than it can remember" {
  settings = settings_with(loss: 0.2)
  conditions = Conditions { ..settings.conditions, range: 99.0 }
  outcome =
    run(lot.parse("##########\n".repeat(15)), [bytes_of(20)], Settings { ..settings, conditions })
  expect outcome.decoding_times[0].size == 150
}

test "with battery to spare and no loss between cars, every car in reach decodes" (scene: Scene) {
  outcome = Scene { ..scene, car_loss: 0 }.inputs().with_battery_to_spare().outcome()
  expect fates(outcome).all(fate => fate is :decoded(_) | :out_of_reach)
}

test "with battery to spare and one version, every car that asks decodes" (scene: Scene) {
  outcome = scene.inputs().with_one_version().with_battery_to_spare().outcome()
  expect outcome.cars.all(each_car => each_car.fate is :decoded(_) or each_car.traffic.total() == 0)
}

// ---- Versions ----

test "a second version overtakes the first, wherever that has got to" {
  settings = Settings { ..settings_with(loss: 0.2), release_gap: each(0, 5, 100, 1_000_000) }
  outcome = run(lot.parse("###\n".repeat(6)), [bytes_of(60, 1), bytes_of(60, 2)], settings)
  expect outcome.decoding_times[1].size == 18
  expect (outcome.decoding_times[0].size == 18) == (settings.release_gap == 1_000_000)
}

test "each version is its own file, and is timed from its own release" {
  updates = [bytes_of(1, 1), bytes_of(2, 2)]
  settings = Settings { ..settings_with(), release_gap: 5000 }
  network = Inputs { lot: lot.parse("#\n#\n#"), updates, settings }.finished_network()
  expect network.cars.all(parked => parked.decoded() == updates[1])
  expect network.outcome().decoding_times == [[1, 4, 7], [1, 4, 7]]
  expect fates(network.outcome()) == [:decoded(1), :decoded(4), :decoded(7)]
}

type FewAnnouncements = Int where 1 <= it <= 3

// In a line, each car depends on one neighbor, and few announcements are easily missed.
test "with battery to spare, every car that asks ends with some version" (
  seed: Int,
  announcements: FewAnnouncements,
  release_gap: u8,
) {
  var rng = random.new(seed)
  updates = List.filled_by(3, _ => rng.bytes(1 + rng.below(20)))
  settings = Settings { ..settings_with(loss: 0.5, seed: seed), announcements, release_gap }
  network = Inputs { lot: lot.parse("#\n".repeat(12)), updates, settings }.finished_network()
  expect network.cars.all(parked => parked.has_decoded() or parked.spent == 0)
}

// ---- Stranded cars ----

test "a car is stranded by a gap, by silent neighbors, or by batteries that run out" {
  parked = lot.parse("#\n#\n\n#")
  expect fates(run(parked, [bytes_of(20)], settings_with(budget: 0)))[1..]
    == [Fate.never_told, Fate.out_of_reach]

  outcome = run(parked, [bytes_of(20)], settings_with(budget: 5))
  expect fates(outcome)[1..] == [Fate.incomplete, Fate.out_of_reach]
  expect outcome.cars.map(each_car => each_car.traffic.total()) == [5, 5, 0]
  expect outcome.cars.map(each_car => each_car.is_at_battery_limit) == [true, true, false]
}

test "a costly mixture can strand a car, though its neighbor isn't at its battery limit" {
  settings = Settings { ..settings_with(budget: 30), mixture_cost: 20, announcements: 2 }
  outcome = run(lot.parse("#\n#"), [bytes_of(4)], settings)
  expect fates(outcome)[1] == :incomplete
  expect outcome.cars[0].traffic.mixtures() == 1
  expect outcome.cars.map(each_car => each_car.is_at_battery_limit) == [false, true]
}

test "a run ends even if every packet is lost" {
  outcome = run(lot.parse("#\n#"), [bytes_of(9)], settings_with(loss: 1.0))
  expect fates(outcome) == [Fate.out_of_reach, Fate.out_of_reach]
}

test "a chain of links may begin at a car with the last version, but only while it's there" {
  (layout, settings) = ("#\n\n.##", settings_with(budget: 0))
  expect fates(run_with_moves(layout, "9 move 1 1 3 1", [bytes_of(1)], settings))
    == [:decoded(1), :never_told, :never_told]
  expect fates(run_with_moves(layout, "9 move 1 1 3 1\n9 leave 3 1", [bytes_of(1)], settings))
    == [:decoded(1), :out_of_reach, :out_of_reach]

  later = Settings { ..settings, release_gap: 100 }
  expect fates(run_with_moves(layout, "9 move 1 1 3 1", [bytes_of(1), bytes_of(1)], later))
    == [:out_of_reach, :out_of_reach, :out_of_reach]
}

// ---- Cars that arrive, move and leave ----

test "a car that leaves while it's asking sends nothing more, and one that's left goes on asking" {
  // The second car starts to ask in slot 2, and the first has 10 blocks to pass on.
  settings = settings_with(budget: 30)
  gone = run_with_moves("#\n#", "5 leave 2 1", [bytes_of(20)], settings)
  expect gone.cars[1].fate == :left_early and 1 <= gone.cars[1].traffic.total() <= 3

  deserted = run_with_moves("#\n#", "5 leave 1 1", [bytes_of(20)], settings)
  expect fates(deserted) == [Fate.left_early, Fate.incomplete]
    and deserted.cars[1].is_at_battery_limit
}

test "the transmitter resumes for a car that's moved to the front, even in the last slot there is" {
  outcome =
    run_with_moves("#.\n\n#", "4294967295 move 3 1 1 2", [bytes_of(1)], settings_with(budget: 0))
  expect fates(outcome) == [:decoded(1), :decoded(4_294_967_296)]
}

test "times are in rising order, though a late arrival may be quick" {
  outcome = run_with_moves("#..\n#", "900 arrive 1 3", [bytes_of(1)], settings_with())
  expect outcome.decoding_times == [[1, 1, 4]]
}

test "with any moves and no loss, a car with battery decodes if a neighbor with battery has" (
  scene: Scene,
) {
  inputs = Scene { ..scene, car_loss: 0 }.inputs_with_moves().with_one_version()
  (network, settings) = (inputs.finished_network(), inputs.settings)
  for id, car in network.cars {
    if not network.radio.lot.is_parked(id) or car.spent == car.budget or car.has_decoded() {
      continue
    }

    for other in network.radio.lot.within(settings.conditions.range, id) {
      neighbor = network.cars[other]
      expect not neighbor.has_decoded() or neighbor.budget - neighbor.spent < settings.mixture_cost
    }
  }
}

test "with no loss, a car that's moved in haste decodes if it ends beside an updated car" (
  seed: Int,
) {
  var rng = random.new(seed)
  for _ in 0..200 {
    inputs = hasty_inputs(edit rng, 0.0)
    outcome = inputs.outcome()
    for id, each_car in outcome.cars {
      neighbors = outcome.lot.within(inputs.settings.conditions.range, id)
      expect each_car.fate is :decoded(_)
        or not neighbors.any(other => outcome.cars[other].fate is :decoded(_))
    }
  }
}

// ---- The outcome as a whole ----

test "in any lot, the outcome agrees with the cars, and none overspends" (scene: Scene) {
  network = scene.inputs().finished_network()
  outcome = network.outcome()
  reachable = network.radio.reachable()
  latest = network.releases[network.releases.size - 1]
  for id, parked in network.cars {
    traffic = outcome.cars[id].traffic
    expect (scene.mixture_cost else 1) * traffic.mixtures() + traffic.reports == parked.spent
    expect outcome.cars[id].spent == parked.spent
    expect parked.spent <= scene.budget
    expect (outcome.cars[id].fate is :decoded(_))
      == (parked.version() == latest.version and parked.decoded() == latest.bytes)
    expect reachable[id] or parked.version() is none

    // A car that holds part of an update doesn't give up while it has battery left.
    if parked.download is some(download)
        and not download.is_complete()
        and download.pages.any(held => held.span.rank() > 0) {
      expect parked.spent == scene.budget
    }
  }

  expect outcome.decoding_times[latest.version - 1].size
    == outcome.cars.count(each_car => each_car.fate is :decoded(_))
  expect outcome.decoding_times.all(times => times.is_sorted())

  again = scene.inputs().finished_network()
  expect facts(again.outcome()) == facts(outcome)
}

test "in any lot, the outcome is that of a plain run" (scene: Scene) {
  inputs = scene.inputs()
  expect facts(inputs.outcome()) == facts(inputs.plain_outcome())
}

test "with any moves, the outcome is that of a plain run" (scene: Scene) {
  inputs = scene.inputs_with_moves()
  expect facts(inputs.outcome()) == facts(inputs.plain_outcome())
}

test "a busy lot with three versions has every kind of mixture, and a plain run's outcome" {
  updates = [bytes_of(30, 1), bytes_of(140, 2), bytes_of(9, 3)]
  settings = Settings { ..settings_with(budget: 200, loss: 0.5), release_gap: each(40, 400) }
  inputs = Inputs { lot: lot.parse("###\n".repeat(5)), updates, settings }
  outcome = inputs.outcome()
  expect facts(outcome) == facts(inputs.plain_outcome())
  for traffic in [outcome.transmitter, outcome.cars[0].traffic] {
    expect traffic.useful > 0 and traffic.redundant > 0 and traffic.unheard > 0
  }
}
