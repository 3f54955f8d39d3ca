// The rules that each car follows. A car knows nothing of the lot but the packets that it hears.
import random { Rng }
import ./neighbors { Need, Neighbors }
import ./numbers { CarId, Slot }
import ./timer { Timer }
import ./update { Coded, Download, Manifest, Release, Version }

// Until it has decoded, a car keeps one part in this many of its budget for asking.
const reserve_share = 10

// What a packet with a mixture in it takes from its sender's budget. Any other takes 1.
pub type MixtureCost = Int where 1 <= it <= 1_000_000

// A mixture, and the neighbor that it was chosen for. Any car that hears it may keep it.
pub data Offer { target: CarId, coded: Coded }

// Every packet says what its sender has, and one with no offer is called a report. `need` is none
// once the sender has decoded. A sender that has no version has no manifest either.
pub type Packet {
  pub readonly sender: CarId,
  pub readonly manifest: Manifest?,
  pub readonly need: Frozen<Need>?,
  pub readonly offer: Offer?,
  pub readonly moved_in: Slot?,  // When its sender was last moved from one bay to another.
}
  claim if @offer is some(offer) { offer.coded.manifest == @manifest }

// How a car came to be in its bay. One that arrived and was then moved counts as moved.
type Placement = from_the_start | arrived | moved(Slot)

// How the sender of a packet stands to a car that hears it.
pub type Standing =
  | ignored          // Neither has a version, or the sender has only asked for a newer one.
  | behind           // It has an older version, or none.
  | ahead(Manifest)  // It has a newer version, or the car has none.
  | level            // Both have the same version.

pub type Car {
  pub readonly id: CarId,
  pub readonly budget: Size,
  pub readonly mixture_cost: MixtureCost,
  pub readonly spent: Size,
  pub readonly download: Download?,
  pub readonly neighbors: Neighbors,
  pub readonly timer: Timer,
  // How many packets should say that it has decoded, in case some are lost.
  pub readonly announcements: Size,
  pub readonly announced: Size,
  placement: Placement,
  has_news: Bool,  // It has heard something since it last found nothing to offer.
  spoke_in: Slot,  // When it sent its last packet, if it has sent any.
}
  claim @spent <= @budget
  claim @timer.only_for is none or @has_decoded()
  claim @timer.due is none or @download is not none or @placement is not :from_the_start

  // A car never gives up, whatever it hears. Other cars may be waiting for it.
  claim every pub method {
    if (old self).is_taking_part() { @is_taking_part() }
  }

// It has an update to hand out, or it will go on asking for one while its battery lasts.
pub spec fn Car.is_taking_part(self) -> Bool {
  @has_decoded() or (@download is not none and @timer.due is not none)
}

pub spec fn Packet.agrees_with(self, release: Release) -> Bool {
  (if @manifest is some(manifest) { manifest.agrees_with(release) } else { true })
    and if @offer is some(offer) { offer.coded.agrees_with(release) } else { true }
}

// It says that its sender has no version, or has decoded, or else just what it holds of the page
// that it wants.
pub spec fn Packet.is_true_of(self, sender: Car) -> Bool {
  if @sender != sender.id or @manifest != sender.download?.manifest { return false }
  download = sender.download else return @need is none and @offer is none
  need = @need else return download.is_complete()
  need.page == download.wanted and download.pages.get(need.page)?.span == need.held
}

// It asks for the first page, and shows no sign that its sender holds anything.
pub spec fn Packet.is_bare_request(self) -> Bool {
  @offer is none and @need is some(need) and need.page == 0 and need.held.rank() == 0
}

pub spec fn Car.agrees_with(self, release: Release) -> Bool {
  if @download is some(download) { download.agrees_with(release) }
}

// The mixture isn't of an older version, and the car can't build it. A car has nothing to build
// with if the version is new to it.
pub spec fn Car.is_missing(self, coded: Coded) -> Bool {
  if @download is some(held) and held.manifest.version >= coded.manifest.version {
    held.is_missing(coded)
  } else {
    coded.is_part_of(coded.manifest)
  }
}

pub spec fn Car.can_build(self, coded: Coded) -> Bool {
  @download is some(held) and held.can_build(coded)
}

// All that hearing of an update may do to what a car holds. Only a newer version makes it start
// again. Otherwise it loses nothing, and it changes only by storing a mixture before it has
// decoded.
pub spec fn Car.follows(self, before: Car, heard: Manifest, has_stored: Bool) -> Bool {
  download = @download else return false
  if before.download is some(held) and held.manifest.version >= heard.version {
    if not has_stored { return download == held }
    download.manifest == held.manifest and not held.is_complete() and every coded: Coded {
      if held.can_build(coded) { download.can_build(coded) }
    }
  } else {
    download.manifest == heard and (has_stored or not download.is_complete())
  }
}

pub fn Car.new(id: CarId, budget: Size, announcements: Size, mixture_cost: MixtureCost) -> Car {
  claim result.spent == 0 and result.budget == budget and result.download is none
  claim result.mixture_cost == mixture_cost
  claim every release: Release { result.agrees_with(release) }

  Car {
    id,
    budget,
    mixture_cost,
    spent: 0,
    download: none,
    neighbors: Neighbors.new(),
    timer: Timer.stopped(),
    announcements,
    announced: 0,
    placement: :from_the_start,
    has_news: false,
    spoke_in: 0,
  }
}

// The car has just come into the lot.
pub fn Car.arrive(edit self, now: Slot) {
  claim @download == old @download and @spent == old @spent and @budget == old @budget
  claim @neighbors.entries.size == 0 and @timer.is_due(now) and @placement == :arrived

  @settle_in(:arrived, now)
}

// The car has just been moved from another bay, where its old neighbors may still be answering it.
pub fn Car.change_bay(edit self, now: Slot) {
  claim @download == old @download and @spent == old @spent and @budget == old @budget
  claim @neighbors.entries.size == 0 and @timer.is_due(now) and @placement == :moved(now)

  @settle_in(:moved(now), now)
}

// Its neighbors are new, and have yet to hear from it.
fn Car.settle_in(edit self, placement: Placement, now: Slot) {
  proved require placement is not :from_the_start

  @placement = placement
  @neighbors = Neighbors.new()
  @announced = 0
  @timer = Timer.stopped()
  @timer.hurry(now)
}

// The newest version that it has heard of.
pub fn Car.version(self) -> Version? { @download?.manifest.version }

pub fn Car.has_decoded(self) -> Bool { @download is some(download) and download.is_complete() }

// It has started on a version, and has yet to decode it.
pub fn Car.is_collecting(self) -> Bool { @download is not none and not @has_decoded() }

pub fn Car.decoded(self) -> List<u8>? {
  claim (result is not none) == @has_decoded()
  claim every release: Release {
    if @agrees_with(release) and @version() == release.version and result is some(bytes) {
      bytes == release.bytes
    }
  }

  download = try @download
  download.decoded()
}

// Takes in a mixture from the transmitter or a neighbor, and returns whether it was stored.
pub fn Car.hear_mixture(edit self, coded: Coded, now: Slot) -> Bool {
  claim result == (old self).is_missing(coded)
  claim if result { @can_build(coded) }
  claim @follows(old self, coded.manifest, result)
  claim if @version() == (old self).version() {
    identical(@neighbors, old @neighbors)
  } else {
    @neighbors.entries.size == 0
  }

  claim @spent == old @spent and @budget == old @budget
  claim every release: Release {
    if (old self).agrees_with(release) and coded.agrees_with(release) { @agrees_with(release) }
  }

  @hear_of(coded.manifest, now)
  edit download = @download else panic("a car that has heard of an update has a download")
  wanted = download.wanted
  if not download.store(coded) { return false }

  // The neighbors need to hear when a car starts its first page, and when it finishes any.
  has_started = coded.page == 0 and download.pages[0].span.rank() == 1
  @timer.relax(now)
  if has_started or download.wanted != wanted { @timer.hurry(now) }
  @has_news = true
  true
}

// Takes in a neighbor's packet, and returns whether it had a mixture that was stored.
pub fn Car.hear(edit self, packet: Packet, now: Slot) -> Bool {
  claim result == (packet.offer is some(offer) and (old self).is_missing(offer.coded))
  claim if result and packet.offer is some(offer) { @can_build(offer.coded) }

  // It keeps its version if the sender is only asking for a newer one. A car that has arrived or
  // been moved keeps its lack of one in the same way.
  claim if packet.manifest is some(heard) {
    if packet.is_bare_request()
        and if (old self).version() is some(version) {
          version < heard.version
        } else {
          old @placement is not :from_the_start
        } {
      identical(self, old self)
    } else {
      @follows(old self, heard, result)
    }
  }

  // A sender with no version changes nothing that it holds, and is ignored if it has none itself.
  claim if packet.manifest is none {
    @download == old @download and (@download is not none or identical(self, old self))
  }

  // What the sender says of this version becomes the car's record of it.
  claim if @download is some(held)
      and held.manifest == packet.manifest
      and packet.offer?.target != packet.sender {
    if packet.need is some(need) {
      @neighbors.believes(packet.sender, need.value)
    } else {
      not @neighbors.has(packet.sender)
    }
  }

  // Once a decoded car has fallen silent, just two things make it plan a report of that version: a
  // mixture that was meant for it, and a car that's behind and has been moved since it last spoke.
  claim if old @download is some(held) and held.is_complete() and old @timer.due is none {
    if packet.manifest == held.manifest {
      (@timer.due is not none) == (packet.offer?.target == @id)
    } else if (packet.manifest?.version else -1) < held.manifest.version {
      (@timer.due is not none)
        == (packet.moved_in is some(slot)
          and slot > @spoke_in
          and @spent + @mixture_cost <= @budget)
    }
  }

  // A planned report is dropped only if it was for the sender alone, and that has caught up.
  claim if old @timer.due is not none and @timer.due is none {
    old @timer.only_for == packet.sender and packet.manifest == @download?.manifest
  }

  // No record of an older version outlives it.
  claim if @version() != (old self).version() {
    every entry in @neighbors.entries { entry.id == packet.sender }
  }

  claim @spent == old @spent and @budget == old @budget
  claim every release: Release {
    if (old self).agrees_with(release) and packet.agrees_with(release) { @agrees_with(release) }
  }

  match @standing_of(packet) {
    :ignored => return false
    :behind => {
      @hear_behind(packet, now)
      return false
    }
    :ahead(manifest) => @hear_of(manifest, now)  // That brings it level.
    :level => {}
  }

  @hear_level(packet, now)
}

pub fn Car.standing_of(self, packet: Packet) -> Standing {
  if @download?.manifest == packet.manifest {
    return if @download is none { :ignored } else { :level }
  }

  // A version has only one manifest, so a different one is of either a newer version or an older.
  manifest = packet.manifest else return :behind
  if not @is_newer(manifest) { return :behind }

  // A car doesn't give up what it has for a neighbor that has nothing to offer yet.
  if @has_version_to_drop() and not packet.has_something() { :ignored } else { :ahead(manifest) }
}

fn Car.is_newer(self, manifest: Manifest) -> Bool {
  if @version() is some(version) { version < manifest.version } else { true }
}

// With no version, a car that has arrived or been moved acts as if it had decoded one that's older
// than any.
fn Car.has_version_to_drop(self) -> Bool {
  @download is not none or @placement is not :from_the_start
}

fn Car.hear_behind(edit self, packet: Packet, now: Slot) {
  @neighbors.note(packet.sender, Frozen.of(Need.everything()))
  @has_news = true
  if @owes_a_word(packet) { @timer.remind(packet.sender, now) }
}

fn Car.hear_level(edit self, packet: Packet, now: Slot) -> Bool {
  @timer.call_off(packet.sender)
  @neighbors.note(packet.sender, packet.need)
  if packet.need is not none { @has_news = true }
  if packet.offer is some(offer) {
    @neighbors.overhear(offer.target, offer.coded.page, offer.coded.mixture.recipe)
    if @hear_mixture(offer.coded, now) { return true }

    // The sender's picture of this car is out of date.
    if offer.target == @id { @timer.hurry(now) }
  }

  if @starts_asking(packet) { @timer.hurry(now) }
  false
}

// A car that has nothing starts to ask once there's a neighbor that could answer.
pub fn Car.starts_asking(self, packet: Packet) -> Bool {
  @timer.due is none and @is_collecting() and packet.has_something()
}

// The sender is behind, and hasn't heard this car since it was moved. It may never speak again, so
// its entry in the table isn't enough: that can be forgotten, or met by an answer to its old bay.
pub fn Car.owes_a_word(self, packet: Packet) -> Bool {
  @has_decoded() and @may_relay() and packet.moved_in is some(slot) and slot > @spoke_in
}

fn Packet.has_something(self) -> Bool {
  need = @need else return true
  @offer is not none or need.page > 0 or need.held.rank() > 0
}

// Drops everything about an older version, and asks for the newer in its place. What has been spent
// stays spent.
fn Car.hear_of(edit self, manifest: Manifest, now: Slot) {
  claim @follows(old self, manifest, false)
  claim every coded: Coded {
    if coded.manifest == manifest { @is_missing(coded) == (old self).is_missing(coded) }
  }

  claim @spent == old @spent and @budget == old @budget
  claim every release: Release {
    if (old self).agrees_with(release) and manifest.agrees_with(release) { @agrees_with(release) }
  }

  if not @is_newer(manifest) { return }
  @timer = Timer.stopped()
  if @has_version_to_drop() { @timer.hurry(now) }
  @download = Download.empty(manifest)
  @neighbors = Neighbors.new()
  @announced = 0
}

// It can pay for all of a mixture without touching its reserve.
pub fn Car.may_relay(self) -> Bool {
  reserve = if @has_decoded() { 0 } else { @budget / reserve_share }
  @budget - @spent - @mixture_cost >= reserve
}

// When it next wants the channel, if it hears nothing more. That may have passed already.
pub fn Car.next_turn(self) -> Slot? {
  claim if @is_taking_part() and not @has_decoded() and @spent < @budget { result is not none }

  if @spent == @budget { none } else if @has_news and @may_relay() { 0 } else { @timer.due }
}

// The channel is free, so the car may send one packet.
pub fn Car.take_turn(edit self, now: Slot, edit rng: Rng) -> Packet? {
  // Every packet is paid for.
  claim @budget == old @budget and @mixture_cost == old @mixture_cost
  claim @spent - old @spent
    == if result is none { 0 } else if result?.offer is none { 1 } else { @mixture_cost }

  // A mixture is one that its target appeared to lack, and afterwards no neighbor appears to.
  claim if result is some(packet) and packet.offer is some(offer) {
    (old @neighbors).appears_to_lack(offer.target, offer.coded.page, offer.coded.mixture.recipe)
      and every id: CarId {
        not @neighbors.appears_to_lack(id, offer.coded.page, offer.coded.mixture.recipe)
      }
  }

  // Until it has decoded, it relays nothing with the last tenth of its budget.
  claim if result?.offer is not none and not @has_decoded() { @budget - @spent >= @budget / 10 }

  claim if result is some(packet) { packet.is_true_of(self) }
  claim if result is not none and @download is not none { @is_taking_part() }
  claim @download == old @download
  claim every release: Release {
    if (old self).agrees_with(release) and result is some(packet) { packet.agrees_with(release) }
  }

  if @spent == @budget { return none }
  var offer: Offer? = none
  if @download is some(download)
      and @may_relay()
      and @neighbors.choose(download, edit rng) is some(choice) {
    coded = download.mix(choice.page, choice.pick)
    @neighbors.assume_heard(coded.page, coded.mixture.recipe)
    @timer.restart(now)
    offer = Offer { target: choice.target, coded }
  } else {
    @has_news = false
    if not @timer.is_due(now) { return none }
    @timer.back_off(now)
  }

  @record_sent(1, if offer is none { 1 } else { @mixture_cost })
  @spoke_in = now
  Packet { ..@report(), offer }
}

// Pays for that many packets, which cost that much in all. A car that isn't collecting counts them
// as announcements, and falls silent once it has made enough.
pub fn Car.record_sent(edit self, packets: Size, cost: Size) {
  proved require cost <= @budget - @spent

  @spent += cost
  if @is_collecting() { return }
  @announced += packets
  if @announced >= @announcements { @timer = Timer.stopped() }
}

// What it would now say in a packet, apart from any mixture.
pub fn Car.report(self) -> Packet {
  claim result.is_true_of(self) and result.offer is none

  moved_in = if @placement is :moved(slot) { slot } else { none }
  Packet { sender: @id, manifest: @download?.manifest, need: @need(), offer: none, moved_in }
}

fn Car.need(self) -> Frozen<Need>? {
  download = try @download
  if not @is_collecting() { return none }
  Frozen.of(Need { page: download.wanted, held: download.progress() })
}
