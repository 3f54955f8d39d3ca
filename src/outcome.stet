// What happened in a run.
import ./lot { Lot }
import ./numbers { Slot }
import ./update { Download }

// How a car ended up, as far as the last version goes. All but the first are stranded.
pub type Fate = decoded(Slot) | incomplete | never_told | out_of_reach | left_early

// Stranded cars spend whole budgets on reports, so a few of them can send more than a Size holds.
type ReportCount = Int where it >= 0
pub data TooManyReports {}

// What was sent. A mixture is useless if no listener stored it, and it's counted as one of two
// kinds.
pub data Traffic {
  useful: Size = 0,
  redundant: Size = 0,  // Every car that heard it could do without it.
  unheard: Size = 0,
  reports: ReportCount = 0,  // Packets with no mixture in them.
  early: Size = 0,           // How many of the mixtures were sent before their sender had decoded.
}

pub data CarOutcome {
  fate: Fate,
  traffic: Traffic,
  spent: Size,                // What it took from its budget.
  is_at_battery_limit: Bool,  // It has none of its budget left.
}

pub data Outcome {
  lot: Lot,  // As it ends.
  cars: List<CarOutcome>,
  transmitter: Traffic,
  // For each version, how long each car that decoded it took to do so, in rising order.
  decoding_times: List<List<Slot>>,
  // What each car held at the end, so that claims can tie its fate to its bytes.
  downloads: ProofOnly<List<Download?>> = proof_only([]),
}

pub fn Fate.time(self) -> Slot? {
  if self is :decoded(time) { time } else { none }
}

// A mixture that has just been sent is useless until some listener stores it.
pub fn Traffic.count_mixture(edit self, listener_count: Size) {
  claim @mixtures() == (old self).mixtures() + 1 and @reports == old @reports

  if listener_count > 0 { @redundant += 1 } else { @unheard += 1 }
}

// A listener has stored the mixture that was counted last.
pub fn Traffic.mark_useful(edit self) {
  claim @mixtures() == (old self).mixtures() and @reports == old @reports

  @redundant -= 1
  @useful += 1
}

pub fn Traffic.useless(self) -> Int { @redundant + @unheard }
pub fn Traffic.mixtures(self) -> Int { @useful + @useless() }
pub fn Traffic.total(self) -> Int { @mixtures() + @reports }

pub fn Traffic.add(edit self, other: Traffic) {
  @reports = @reports.checked_add(other.reports) else fail TooManyReports {}
  @useful += other.useful
  @redundant += other.redundant
  @unheard += other.unheard
  @early += other.early
}
