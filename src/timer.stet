// When a car next tells its neighbors what it has.

// Time is counted in slots, each of which is long enough for one packet.
pub type Slot = Size

// A car that's being served hears a useful mixture more often than this.
pub const first_gap = 32

// A car that gets no answer asks less and less often, to save its battery.
pub const longest_gap = 512

type Gap = Int where first_gap <= it <= longest_gap

pub type Timer { pub readonly due: Slot?, gap: Gap }

pub fn Timer.stopped() -> Timer { Timer { due: none, gap: first_gap } }

pub fn Timer.is_due(self, now: Slot) -> Bool { @due is some(due) and due <= now }

// There's news that the neighbors should hear at once.
pub fn Timer.hurry(edit self, now: Slot) { @due = now }

// Mixtures are arriving, so there's no need to ask. A report that's already due stays due.
pub fn Timer.relax(edit self, now: Slot) {
  @gap = first_gap
  if not @is_due(now) { @restart(now) }
}

// A report went out along with a mixture.
pub fn Timer.restart(edit self, now: Slot) { @due = now + @gap }

// A report went out by itself.
pub fn Timer.back_off(edit self, now: Slot) {
  @restart(now)
  @gap = min(@gap * 2, longest_gap)
}
