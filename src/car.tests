import random
import ./span { Span }

// ---- Making a car ----

fn source_of(version: Version, text: Str) -> Download {
  Download.of(Release { version, bytes: copy text.bytes }, 1)
}

// Every test begins with one of these, and gives it a past with the methods below.
fn new_car(
  id: CarId,
  budget: Size = 100,
  mixture_cost: MixtureCost = 1,
  announcements: Size = 3,
) -> Car {
  Car.new(id, budget, announcements, mixture_cost)
}

// It has heard these recipes of the first page from the transmitter, in slot 0.
fn Car.holding(take self, source: Download, recipes: [u64]) -> Car {
  for recipe in recipes { _ = @hear_mixture(source.mix(0, recipe), 0) }
  self
}

// It has said all that it had to. A car that decoded in slot 0 last spoke in slot 96.
fn Car.silent(take self) -> Car {
  _ = @talk_alone()
  self
}

fn Car.arrived(take self, now: Slot) -> Car {
  @arrive(now)
  self
}

fn Car.moved(take self, now: Slot) -> Car {
  @change_bay(now)
  self
}

// ---- Driving a car ----

fn Car.speak(edit self, now: Slot = 0) -> Packet {
  var rng = random.new(now)
  @take_turn(now, edit rng) else panic("the car had nothing to send")
}

// Gives a car that hears nothing every turn that it asks for, and lists when it sent.
fn Car.talk_alone(edit self) -> List<Slot> {
  var rng = random.new(1), slots = List<Slot>(), now: Slot = 0
  while @next_turn() is some(due) {
    now = max(now, due)
    if @take_turn(now, edit rng) is not none { slots.push(now) }
    now += 1
  }

  slots
}

// Asks a car for a mixture again and again, and lists what it has spent after each that it sends.
fn Car.answer_requests(edit self, source: Download) -> List<Size> {
  var taker = new_car(9).holding(source, [2]), rng = random.new(1), totals = List<Size>()
  request = taker.speak()
  loop {
    _ = @hear(request, 0)
    if @take_turn(0, edit rng)?.offer is none { return totals }
    totals.push(@spent)
  }
}

// The car hears a packet, and then another car's answer to it, which is returned.
fn Car.hear_answered(edit self, packet: Packet, source: Download, now: Slot) -> Packet {
  var other = new_car(999).holding(source, [1]).silent()
  _ = other.hear(packet, now)
  answer = other.speak(now)
  _ = @hear(packet, now)
  _ = @hear(answer, now)
  answer
}

// A mixture for car 0, from a car that has heard it say that it has no version.
fn stale_offer(source: Download) -> Packet {
  var sender = new_car(1).holding(source, [1]).silent()
  var earlier = new_car(0).arrived(0)
  _ = sender.hear(earlier.speak(), 0)
  sender.speak()
}

// ---- Passing mixtures on ----

test "a car passes on mixtures before it can decode, but only once it's asked" {
  source = source_of(1, "abc")
  var near = new_car(0).holding(source, [0b011, 0b110])
  var far = new_car(1)
  expect far.next_turn() is none

  announcement = near.speak()
  expect announcement.offer is none
  expect not far.hear(announcement, 0)
  expect not near.hear(far.speak(1), 1)
  expect far.hear(near.speak(2), 2) and far.hear(near.speak(3), 3)
  expect not near.has_decoded()

  var rng = random.new(1)
  expect near.take_turn(4, edit rng) is none
  expect far.hear_mixture(source.mix(0, 0b001), 5)
  expect far.decoded() == copy "abc".bytes
}

test "a car passes on a mixture as soon as it has one for a neighbor that asked earlier" {
  source = source_of(1, "abc")
  var giver = new_car(0).holding(source, [1])
  var taker = new_car(1).holding(source, [1])
  _ = giver.hear(taker.speak(), 0)
  expect giver.speak(1).offer is none
  expect giver.hear_mixture(source.mix(0, 2), 2)
  expect giver.talk_alone()[0] <= 2
}

test "cars that can derive the same things send each other no mixture" {
  source = source_of(1, "abc")
  var one = new_car(0).holding(source, [0b011, 0b110])
  var other = new_car(1).holding(source, [0b101, 0b011])
  _ = other.hear(one.speak(), 0)
  expect other.speak(1).offer is none
}

test "a car doesn't answer a request that it has heard another car answer" {
  source = source_of(1, "a")
  var one = new_car(0).holding(source, [1])
  var other = new_car(1).holding(source, [1])
  var asker = new_car(2)
  _ = asker.hear(one.speak(), 0)
  request = asker.speak(1)
  _ = one.hear(request, 1)
  _ = other.hear(request, 1)
  _ = other.hear(one.speak(2), 2)
  expect other.speak(3).offer is none
}

// ---- Asking ----

test "a car announces its first mixture at once, and then keeps quiet while more arrive" {
  source = source_of(1, "abcd")
  var near = new_car(0).holding(source, [1, 2, 4, 8])
  var far = new_car(1), rng = random.new(1)
  _ = far.hear(near.speak(), 0)
  _ = near.hear(far.speak(1), 1)
  expect far.hear(near.speak(2), 2)
  expect far.speak(3).has_something()
  expect far.hear(near.speak(30), 30)
  expect far.take_turn(40, edit rng) is none
}

test "a car that finishes a page says so at once, and a neighbor that hears it starts to ask" {
  source = source_of(1, "x".repeat(65))
  var car = new_car(0).holding(source, List.filled_by(63, block => u64(1) << block))
  _ = car.speak()
  expect car.hear_mixture(source.mix(0, u64(1) << 63), 5)
  report = car.speak(5)
  expect report.need?.value == Need { page: 1, held: Span.new() }

  var neighbor = new_car(1)
  _ = neighbor.hear(report, 5)
  expect neighbor.speak(6).need?.value == Need { page: 0, held: Span.new() }
}

test "a car that has heard only a request for the update doesn't ask for it" {
  var full = new_car(0).holding(source_of(1, "a"), [1])
  var asker = new_car(1)
  var far = new_car(2)
  _ = asker.hear(full.speak(), 0)
  _ = far.hear(asker.speak(1), 1)
  expect far.version() == 1 and far.talk_alone().is_empty()
}

test "a car that gets no answer asks less and less often, until its budget is spent" {
  var car = new_car(0, budget: 8).holding(source_of(1, "ab"), [1])
  expect car.talk_alone() == [0, 32, 96, 224, 480, 992, 1504, 2016]
}

test "a mixture that's stored puts off the next request, and the gaps start again from 32" {
  source = source_of(1, "abc")
  var car = new_car(0, budget: 6).holding(source, [1])
  for now in [0, 32, 96] { _ = car.speak(now) }
  expect car.hear_mixture(source.mix(0, 2), 100)
  expect car.talk_alone() == [132, 164, 228]
}

test "a mixture that's sent stands in for a report" {
  source = source_of(1, "ab")
  var giver = new_car(0, budget: 3).holding(source, [1])
  var taker = new_car(1).holding(source, [2])
  _ = giver.hear(taker.speak(), 0)
  expect giver.speak(10).offer is not none
  expect giver.talk_alone() == [42, 74]
}

// ---- When a decoded car speaks ----

test "a car that has decoded says so a few times, and falls silent" {
  var car = new_car(0).holding(source_of(1, "a"), [1])
  expect car.talk_alone() == [0, 32, 96]
}

test "a mixture that a decoded car sends counts as one of its announcements" {
  source = source_of(1, "a")
  var car = new_car(0).holding(source, [1])
  var arrival = new_car(1).arrived(0)
  _ = car.hear(arrival.speak(), 0)
  expect car.speak().offer is not none and car.talk_alone().size == 2
}

test "a car that's sent what it has already corrects the sender" {
  source = source_of(1, "ab")
  var full = new_car(0).holding(source, [1, 2])
  var other = new_car(1).holding(source, [1])
  _ = full.hear(other.speak(), 0)
  _ = other.hear_mixture(source.mix(0, 2), 1)
  _ = other.talk_alone()
  expect not other.hear(full.speak(999), 999)
  expect other.speak(1000).need is none
}

test "a decoded car corrects a sender with one report, or with its next announcement" {
  source = source_of(1, "a")
  var silent = new_car(0, mixture_cost: each(1, 1000)).holding(source, [1]).silent()
  for _ in 0..each(1, 2) { _ = silent.hear(stale_offer(source), 200) }
  expect silent.talk_alone() == [200]

  var announcing = new_car(0).holding(source, [1])
  _ = announcing.speak()
  _ = announcing.hear(stale_offer(source), 5)
  expect announcing.talk_alone() == [5, 69]
}

test "a car doesn't answer a mixture that it has already, if that was meant for another" {
  source = source_of(1, "a")
  var one = new_car(0).holding(source, [1])
  var other = new_car(1).holding(source, [1]), asker = new_car(2)
  _ = other.talk_alone()
  _ = asker.hear(one.speak(), 0)
  _ = one.hear(asker.speak(1), 1)
  expect not other.hear(one.speak(2), 2)
  expect other.talk_alone().is_empty()
}

// ---- The budget ----

test "a car with no budget still listens" {
  var car = new_car(0, budget: 0).holding(source_of(1, "ab"), [1, 3]), rng = random.new(1)
  expect car.decoded() == copy "ab".bytes
  expect car.next_turn() is none and car.take_turn(0, edit rng) is none
}

test "a car that can't decode yet keeps a tenth of its budget for asking" {
  source = source_of(1, "abc")
  var giver = new_car(0, budget: 20).holding(source, [1])
  var taker = new_car(1).holding(source, [2])
  request = taker.speak()
  var offers = 0
  for round in 0..30 {
    _ = giver.hear(request, round * 1000)
    if giver.next_turn() is not none and giver.speak(round * 1000).offer is not none { offers += 1 }
  }

  expect offers == 18 and giver.spent == 20
}

test "no part of a mixture's cost comes from the tenth that's kept for asking" {
  source = source_of(1, "abc")
  var exact = new_car(0, budget: 20, mixture_cost: 6).holding(source, [1])
  expect exact.answer_requests(source) == [6, 12, 18]

  var short = new_car(0, budget: 20, mixture_cost: 5).holding(source, [1])
  expect short.answer_requests(source) == [5, 10, 15]
  expect short.talk_alone().size == 5 and short.spent == 20
}

test "a car that has decoded may relay with all of its budget" {
  source = source_of(1, "ab")
  var giver = new_car(0, budget: 20).holding(source, [1, 2])
  var taker = new_car(1).holding(source, [2])
  request = taker.speak()
  for now in 0..20 {
    _ = giver.hear(request, now)
    expect giver.speak(now).offer is not none
  }

  expect giver.next_turn() is none
}

test "a car that has decoded sends just the mixtures that it can pay for in full" {
  source = source_of(1, "ab")
  var giver = new_car(0, budget: each(21..=27), mixture_cost: 7).holding(source, [1, 2])
  expect giver.answer_requests(source) == [7, 14, 21]
  expect giver.next_turn() is none and giver.spent == 21
}

test "a car that can't pay for any mixture still announces, and wants no turn to answer in" {
  source = source_of(1, "ab")
  var giver = new_car(0, mixture_cost: each(101, 1_000_000)).holding(source, [1, 2])
  var taker = new_car(1).holding(source, [2])
  expect giver.talk_alone() == [0, 32, 96] and giver.spent == 3
  _ = giver.hear(taker.speak(200), 200)
  expect giver.next_turn() is none
}

// ---- Versions ----

test "a newer version replaces what a car holds, and an older one is ignored" {
  (first, second) = (source_of(1, "ab"), source_of(2, "xy"))
  var car = new_car(0).holding(first, [0b01])
  expect car.hear_mixture(second.mix(0, 0b10), 1) and not car.has_decoded()
  expect not car.hear_mixture(first.mix(0, 0b01), 2)
  expect car.hear_mixture(second.mix(0, 0b11), 3)
  expect car.decoded() == copy "xy".bytes
}

test "a neighbor on an older version is sent the newer one" {
  var behind = new_car(0).holding(source_of(1, "a"), [1])
  var ahead = new_car(1).holding(source_of(2, "x"), [1])
  _ = ahead.hear(behind.speak(), 0)
  expect behind.hear(ahead.speak(1), 1)
  expect behind.decoded() == copy "x".bytes
}

test "a car goes on serving its version until a neighbor has some of the newer one" {
  var holder = new_car(0).holding(source_of(1, "a"), [1])
  var ahead = new_car(1).holding(source_of(2, "x"), [1])
  var old_asker = new_car(2), new_asker = new_car(3)
  _ = old_asker.hear(holder.speak(), 0)
  _ = new_asker.hear(ahead.speak(), 0)
  _ = holder.hear(new_asker.speak(1), 1)
  expect holder.decoded() == copy "a".bytes

  _ = holder.hear(old_asker.speak(2), 2)
  expect old_asker.hear(holder.speak(3), 3) and old_asker.decoded() == copy "a".bytes

  expect not holder.hear(ahead.speak(32), 32)
  expect holder.version() == 2 and holder.speak(33).need is not none
}

test "a car asks for a newer version at once, even if it had backed off over the older" {
  var behind = new_car(0, budget: 5).holding(source_of(1, "ab"), [1])
  var ahead = new_car(1).holding(source_of(2, "x"), [1])
  for now in [0, 32, 96] { _ = behind.speak(now) }
  _ = behind.hear(ahead.speak(100), 100)
  expect behind.talk_alone() == [100, 132]
}

test "a car that drops its version for a later page of a newer one asks for the first at once" {
  var car = new_car(0).holding(source_of(1, "a"), [1])
  _ = car.talk_alone()
  expect car.hear_mixture(source_of(2, "x".repeat(65)).mix(1, 1), 1000)
  expect car.speak(1000).need?.value == Need { page: 0, held: Span.new() }
}

test "each version is announced in full, however long the one before took" {
  var car = new_car(0).holding(source_of(1, "a"), [1])
  _ = car.talk_alone()
  expect car.hear_mixture(source_of(2, "x").mix(0, 1), 1000)
  expect car.talk_alone() == [1000, 1032, 1096]
}

// ---- A car that has arrived or been moved ----

test "a car that has decoded makes its announcements afresh when it's moved" {
  var car = new_car(0).holding(source_of(1, "a"), [1])
  for now in [0, 32, 96].first_items(each(0..=3)) { _ = car.speak(now) }
  car.change_bay(100)
  expect car.talk_alone() == [100, 132, 196]
}

test "a car that's moved partway through asks at once, and its gaps begin again" {
  var car = new_car(0, budget: 7).holding(source_of(1, "ab"), [1])
  for now in [0, 32, 96] { _ = car.speak(now) }
  car.change_bay(100)
  expect car.talk_alone() == [100, 132, 196, 324]
}

test "a car that had only overheard a request asks once it's moved" {
  var full = new_car(0).holding(source_of(1, "a"), [1])
  var asker = new_car(1)
  var far = new_car(2)
  _ = asker.hear(full.speak(), 0)
  _ = far.hear(asker.speak(1), 1)
  far.change_bay(50)
  expect far.speak(50).need?.value == Need { page: 0, held: Span.new() }
  expect far.talk_alone().size == 99
}

test "a car that's moved forgets a neighbor that had asked" {
  source = source_of(1, "ab")
  var giver = new_car(0).holding(source, [1, 2])
  var taker = new_car(1).holding(source, [2])
  _ = giver.hear(taker.speak(), 0)
  giver.change_bay(1)
  expect giver.speak(1).offer is none
}

test "a car with no version announces that after each move, while its battery lasts" {
  var car = new_car(0, budget: 5).arrived(10)
  expect car.talk_alone() == [10, 42, 106]
  car.change_bay(500)
  expect car.talk_alone() == [500, 532]
  car.change_bay(900)
  expect car.talk_alone().is_empty()
}

test "a neighbor sends what it has to a car that announces no version" {
  var car = new_car(0).arrived(0)
  var neighbor = new_car(1).holding(source_of(1, each("a", "ab")), [1])
  expect not neighbor.hear(car.speak(), 0)
  expect car.hear(neighbor.speak(1), 1)
}

test "a neighbor with no version ignores a car that announces none" {
  var car = new_car(0).arrived(0), neighbor = each(new_car(1), new_car(1).arrived(0))
  before = copy neighbor
  expect not neighbor.hear(car.speak(), 0)
  expect neighbor == before
}

test "an arrival ignores a mere request, and asks at once when a neighbor has something" {
  var full = new_car(0).holding(source_of(1, "a"), [1])
  var asker = new_car(1)
  var car = new_car(2, budget: 6).arrived(0)
  _ = car.talk_alone()
  _ = asker.hear(full.speak(), 0)
  _ = car.hear(asker.speak(200), 200)
  expect car.version() is none and car.next_turn() is none

  _ = car.hear(full.speak(300), 300)
  expect car.talk_alone() == [300, 332, 396]
}

test "an arrival that first hears a later page asks for the first at once" {
  var car = new_car(0).arrived(0)
  _ = car.talk_alone()
  expect car.hear_mixture(source_of(1, "x".repeat(65)).mix(1, 1), 1000)
  expect car.speak(1000).need?.value == Need { page: 0, held: Span.new() }
}

// ---- The report that's owed to a moved car ----

test "a moved car that seems to have been answered is sent a report, unless it has begun" {
  source = source_of(1, "a")
  var car = new_car(0).holding(source, [1]).silent()
  var moved = new_car(1, announcements: 1).moved(200)
  answer = car.hear_answered(moved.speak(200), source, 200)
  if each(true, false) {
    expect moved.hear(answer, 201)
    _ = car.hear(moved.speak(202), 202)
    expect car.talk_alone().is_empty()
  } else {
    expect car.talk_alone() == [232]
  }
}

test "one moved car's catching up doesn't call off a report that another needs" {
  source = source_of(1, "a")
  var car = new_car(0).holding(source, [1]).silent()
  var moved = List.filled_by(2, at => new_car(at + 1, announcements: 1).moved(200))
  _ = car.hear_answered(moved[0].speak(200), source, 200)
  answer = car.hear_answered(moved[1].speak(201), source, 201)
  edit lucky = moved[each(0, 1)]
  expect lucky.hear(answer, 202)
  _ = car.hear(lucky.speak(203), 203)
  expect car.talk_alone() == [232]
}

test "a moved car is sent a report even if a crowd pushes it out of the table" {
  source = source_of(1, "a")
  var car = new_car(0).holding(source, [1]).silent()
  var moved = new_car(1, announcements: 1).moved(200)
  _ = car.hear(moved.speak(200), 200)
  for id in 2..100 {
    var arrival = new_car(id).arrived(0)
    _ = car.hear_answered(arrival.speak(201), source, 201)
  }

  var rng = random.new(1)
  expect car.neighbors.choose(source, edit rng) is none and car.talk_alone() == [232]
}

test "no report is owed to an arrival, to a car that could have heard, or by one that can't relay" {
  source = source_of(1, "a")
  var (behind, cost) = each(
    (new_car(1).arrived(200), 1),
    (new_car(1, announcements: 1).moved(96), 1),
    (new_car(1, announcements: 1).moved(200), 98),
  )

  var car = new_car(0, mixture_cost: cost).holding(source, [1]).silent()
  _ = car.hear_answered(behind.speak(200), source, 200)
  expect car.talk_alone().is_empty()
}
