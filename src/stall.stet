// Ends a run early once it has stalled, with the outcome that it would have had slot by slot. This
// is a shortcut of the simulation's, and no car knows of it.
//
// A run has stalled when all of these hold:
// 1. No release or move is still to come, and the transmitter has nobody to serve.
// 2. No car has a mixture to send.
// 3. No report that's still to come would stir a car that can hear it.
//
// By 1 and 2, the next packet is a report. By 3, it changes nothing that any car holds or plans, so
// all three still hold after it, and so on to the end. Chance then decides only the order of the
// reports, which no outcome shows, so they can be counted and needn't be simulated.
part of network

// Looking for a stall can cost as much as a report from every car, so it's done no more often.
type StallWatch { reports_since_look: Size = 0 }

fn StallWatch.count_report(edit self) { @reports_since_look += 1 }

fn Network.end_if_stalled(edit self) {
  claim @leaves_the_gone_alone(old self)

  if @stall_watch.reports_since_look < @radio.lot.present.size { return }
  @stall_watch = StallWatch {}
  if @is_stalled() { @count_last_reports() }
}

fn Network.is_stalled(self) -> Bool {
  if @next_release() is not none or @next_move() is not none or @is_transmitter_needed() {
    return false
  }

  present = @radio.lot.present
  not present.any(id => has_offer(@cars[id])) and not present.any(id => @may_stir(id))
}

fn Network.may_stir(self, speaker: CarId) -> Bool {
  if reports_left(@cars[speaker]) == 0 { return false }
  report = @cars[speaker].report()
  @radio.audience(speaker).any(id => is_stirred_by(@cars[id], report))
}

fn Network.count_last_reports(edit self) {
  claim @leaves_the_gone_alone(old self)

  for id in @radio.lot.present {
    @traffic[id].reports += send_last_reports(edit @cars[id])
    @turns[id] = none
  }
}

// ---- What the argument needs of a car ----
// These foretell what `Car.take_turn` and `Car.hear` would do, so they have to change with those.

// The car would send a mixture if it got a turn.
fn has_offer(parked: Car) -> Bool {
  parked.neighbors.entries.any(entry => can_help(parked, entry.need.value))
}

fn can_help(parked: Car, need: Need) -> Bool {
  parked.may_relay() and parked.download is some(download) and need.is_helped_by(download)
}

// Hearing this report would make the car start on a version, or change what it's going to send. The
// cases are those of `Car.hear`, in its order.
fn is_stirred_by(parked: Car, report: Packet) -> Bool {
  match parked.standing_of(report) {
    :ignored => false
    :behind => can_help(parked, Need.everything()) or parked.owes_a_word(report)
    :ahead(_) => true
    :level => parked.timer.only_for == report.sender
      or (report.need is some(need) and can_help(parked, need.value))
      or parked.starts_asking(report)
  }
}

// A report that doesn't stir a car leaves what it holds and plans as they were. This is only here
// to be proved. It stands in for a lemma, which can't make a call that edits.
pub fn unstirred_car_is_unchanged(before: Car, report: Packet, now: Slot) -> Bool {
  claim result

  if report.offer is not none or is_stirred_by(before, report) { return true }
  var after = copy before
  proof unfold Car.hear
  _ = after.hear(report, now)
  after.download == before.download
    and after.timer == before.timer
    and after.announced == before.announced
}

// How many more reports the car will send, if it sends no mixture and nothing stirs it.
fn reports_left(parked: Car) -> Size {
  claim parked.spent + result <= parked.budget
  claim if parked.is_taking_part() and not parked.has_decoded() {
    parked.spent + result == parked.budget
  }

  if parked.timer.due is none { return 0 }
  battery_left = parked.budget - parked.spent
  if parked.is_collecting() { return battery_left }
  min(max(parked.announcements - parked.announced, 1), battery_left)
}

// Has the car pay for all of those reports at once, and returns how many there were.
fn send_last_reports(edit parked: Car) -> Size {
  claim result == reports_left(old parked) and parked.spent == old parked.spent + result
  claim parked.download == old parked.download and parked.budget == old parked.budget
  claim parked.mixture_cost == old parked.mixture_cost

  count = reports_left(parked)
  parked.record_sent(packets: count, cost: count)
  count
}
