// The inputs for these tests are made in network.tests.

type MixtureCount = Int where 1 <= it <= 5

// With a few versions and moves, in batteries that pay for no mixture, for a few or for any number.
data Hardship { scene: Scene, mixtures: MixtureCount?, has_endless_announcements: Bool }

test "the slots that a run takes don't grow with its budget" (hardship: Hardship) {
  usual = hardship.scene.inputs_with_moves()
  budget = if hardship.mixtures is some(count) { 1_000_000 * count - 1 } else { 1 << 56 }
  announcements = if hardship.has_endless_announcements { 1 << 56 } else { 8 }
  settings = Settings { ..usual.settings, budget, announcements, mixture_cost: 1_000_000 }
  var network = Inputs { ..usual, settings }.network()
  var slots = 0
  while network.step() {
    slots += 1
    expect slots < 100_000
  }

  // A car that has asked goes on until it decodes, leaves or is flat.
  for id, car in network.cars {
    if network.radio.lot.is_parked(id) and car.download is not none and car.spent > 0 {
      expect car.has_decoded() or car.spent == budget
    }
  }
}

// A run looks for a stall only now and then, which could hide one that's declared too soon.
fn Inputs.outcome_at_first_stall(self) -> Outcome {
  var network = @network()
  while network.step() {
    if network.is_stalled() { network.count_last_reports() }
  }

  network.outcome()
}

type TenthsOfBay = Int where 0 <= it <= 40
type AnnouncementCount = Int where 1 <= it <= 20

test "a run that's ended in the first slot of a stall has a plain run's outcome" (
  scene: Scene,
  range: TenthsOfBay,
  announcements: AnnouncementCount,
  has_moves: Bool,
) {
  usual = if has_moves { scene.inputs_with_moves() } else { scene.inputs() }
  conditions = Conditions { ..usual.settings.conditions, range: F64(range) / 10.0 }
  inputs = Inputs { ..usual, settings: Settings { ..usual.settings, conditions, announcements } }
  expect facts(inputs.outcome_at_first_stall()) == facts(inputs.plain_outcome())
}

test "a report that may yet be called off isn't counted in a stall" (seed: Int) {
  var rng = random.new(seed)
  for _ in 0..10 {
    inputs = hasty_inputs(edit rng, 0.3)
    expect facts(inputs.outcome_at_first_stall()) == facts(inputs.plain_outcome())
  }
}
