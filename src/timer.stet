// When a car next tells its neighbors what it has.
import ./numbers { CarId, Slot }

// A car that's being served hears a useful mixture more often than this.
pub const first_gap = 32

// A car that gets no answer asks less and less often, to save its battery.
pub const longest_gap = 512

type Gap = Int where first_gap <= it <= longest_gap

pub type Timer {
  pub readonly due: Slot?,
  pub readonly only_for: CarId?,  // The neighbor for whose sake alone it's running.
  gap: Gap,
}

pub fn Timer.stopped() -> Timer { Timer { due: none, only_for: none, gap: first_gap } }

pub fn Timer.is_due(self, now: Slot) -> Bool { @due is some(due) and due <= now }

fn Timer.set(edit self, due: Slot) {
  @due = due
  @only_for = none
}

// There's news that the neighbors should hear at once.
pub fn Timer.hurry(edit self, now: Slot) { @set(now) }

// Mixtures are arriving, so there's no need to ask. A report that's already due stays due.
pub fn Timer.relax(edit self, now: Slot) {
  @gap = first_gap
  if not @is_due(now) { @restart(now) }
}

// A mixture went out, and its packet said all that a report would.
pub fn Timer.restart(edit self, now: Slot) { @set(now + @gap) }

// A report went out.
pub fn Timer.back_off(edit self, now: Slot) {
  @restart(now)
  @gap = min(@gap * 2, longest_gap)
}

// That neighbor has to hear a report, unless it catches up first. Any that's planned will do. One
// that's for several neighbors isn't called off, so that there's only ever one to remember.
pub fn Timer.remind(edit self, neighbor: CarId, now: Slot) {
  if @due is none {
    @restart(now)
    @only_for = neighbor
  } else if @only_for != neighbor {
    @only_for = none
  }
}

// That neighbor has caught up.
pub fn Timer.call_off(edit self, neighbor: CarId) {
  if @only_for == neighbor { self = Timer.stopped() }
}
