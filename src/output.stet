// Puts the outcome of a run into words.
import ./numbers { Slot }
import ./outcome { Fate, Outcome, Traffic }

// The summary names this many of the stranded cars.
const named_cars = 5

pub type Format = summary | map | csv

// What's shown only if its option was given, even as an empty file of moves or a cost of 1.
pub data Extras {
  shows_stays: Bool = false,     // When cars arrived and left, and that times count from arrival.
  shows_spending: Bool = false,  // What cars took from their budgets.
}

table describe(fate: Fate) -> Str {
  :decoded(_)   => "decoded"
  :incomplete   => "incomplete"
  :never_told   => "never told"
  :out_of_reach => "out of reach"
  :left_early   => "left early"
}

pub fn render(format: Format, outcome: Outcome, extras: Extras) -> Text {
  match format {
    :summary => summary(outcome, extras)
    :map => map_of(outcome) + "\n" + summary(outcome, extras)
    :csv => csv_of(outcome, extras)
  }
}

fn summary(outcome: Outcome, extras: Extras) -> Text {
  traffic = traffic_section(outcome, extras)
  [times_section(outcome, extras), traffic, stranded_section(outcome)].join("\n")
}

fn times_section(outcome: Outcome, extras: Extras) -> Text {
  start = if extras.shows_stays { "release or arrival" } else { "release" }
  var text = "Decoding times, in slots from each {start}\n"
  for index, times in outcome.decoding_times {
    text.add("  version {index + 1}: {times.size} of {outcome.cars.size} cars")
    if not times.is_empty() {
      text.add("; first {times[0]}, median {percentile(times, 50)}, 90% {percentile(times, 90)}")
      text.add(", last {times[times.size - 1]}")
    }

    text.add("\n")
  }

  text
}

// The least time by which that share of the cars had decoded.
fn percentile(rising_times: [Slot], percent: Int) -> Slot {
  require rising_times.size >= 1, 1 <= percent <= 100

  rising_times[(rising_times.size * percent).ceil_div(100) - 1]
}

fn traffic_section(outcome: Outcome, extras: Extras) -> Text {
  var cars = Traffic {}, busiest = 0, most_spent = 0
  for each_car in outcome.cars {
    cars.add(each_car.traffic)
    busiest = max(busiest, each_car.traffic.total())
    most_spent = max(most_spent, each_car.spent)
  }

  var text = """
    Transmissions
      transmitter: {mixtures_line(outcome.transmitter)}
      cars: {mixtures_line(cars)}
      mixtures sent before decoding: {cars.early}
      reports with no mixture: {cars.reports}
      most from one car: {busiest}

    """

  if extras.shows_spending { text.add("  most spent by one car: {most_spent}\n") }
  at_limit = outcome.cars.count(each_car => each_car.is_at_battery_limit)
  text + "  cars at their battery limit: {at_limit}\n"
}

fn mixtures_line(traffic: Traffic) -> Text {
  "{traffic.mixtures()} mixtures, {traffic.useless()} useless"
    + " ({traffic.redundant} redundant, {traffic.unheard} unheard)"
}

fn stranded_section(outcome: Outcome) -> Text {
  var text = "Stranded cars: {outcome.cars.count(each_car => each_car.fate.time() is none)}\n"
  for fate in [Fate.incomplete, Fate.never_told, Fate.out_of_reach, Fate.left_early] {
    var spots = List<Text>()
    for id, each_car in outcome.cars {
      if each_car.fate == fate { spots.push("{outcome.lot.spots[id]}") }
    }

    if spots.is_empty() { continue }
    more = if spots.size > named_cars { "; ..." } else { "" }
    text.add(
      "  {describe(fate)}: {spots.size} ({spots.first_items(named_cars).join("; ")}{more})\n"
    )
  }

  text
}

// Draws the lot, with a mark for how each car fared with the last version.
fn map_of(outcome: Outcome) -> Text {
  slowest = outcome.cars.filter_map(each_car => each_car.fate.time()).max() else 1
  step = slowest.ceil_div(10)
  var text = ""
  for row in outcome.lot.rows {
    for bay in row {
      text.add(if bay is some(id) { mark(outcome.cars[id].fate, step) } else { "." })
    }

    text.add("\n")
  }

  text.add("\n0 to 9: decoded, in steps of {step.with_noun("slot", "slots")}")
  text + "   x: incomplete   ?: never told   !: out of reach\n"
}

fn mark(fate: Fate, step: Int) -> Text {
  match fate {
    :decoded(time) => "{(time - 1) / step}"
    :incomplete => "x"
    :never_told => "?"
    :out_of_reach => "!"
    :left_early => panic("a car that has left isn't on the map")
  }
}

fn csv_of(outcome: Outcome, extras: Extras) -> Text {
  var text = "row,bay,fate,slots,useful,redundant,unheard,reports"
  if extras.shows_stays { text.add(",arrived,left") }
  text.add(if extras.shows_spending { ",spent\n" } else { "\n" })
  for id, each_car in outcome.cars {
    (spot, stay, sent) = (outcome.lot.spots[id], outcome.lot.stays[id], each_car.traffic)
    slots = cell(each_car.fate.time())
    text.add("{spot.row + 1},{spot.bay + 1},{describe(each_car.fate)},{slots},")
    text.add("{sent.useful},{sent.redundant},{sent.unheard},{sent.reports}")
    if extras.shows_stays { text.add(",{cell(stay.arrived)},{cell(stay.left)}") }
    text.add(if extras.shows_spending { ",{each_car.spent}\n" } else { "\n" })
  }

  text
}

fn cell(slot: Slot?) -> Text {
  if slot is some(number) { "{number}" } else { "" }
}
