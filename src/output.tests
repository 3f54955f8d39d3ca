import ./lot
import ./outcome { CarOutcome }

fn car_outcome(fate: Fate, traffic: Traffic = Traffic {}, spent: Size = 0) -> CarOutcome {
  CarOutcome { fate, traffic, spent, is_at_battery_limit: false }
}

fn sample_outcome() -> Outcome {
  busy = Traffic { useful: 10, redundant: 2, unheard: 1, reports: 4, early: 6 }
  Outcome {
    lot: lot.parse("#.#\n##\n\n #"),
    cars: [
      CarOutcome { fate: :decoded(10), traffic: busy, spent: 43, is_at_battery_limit: true },
      car_outcome(:decoded(50), Traffic { ..busy, reports: 1 }, spent: 40),
      car_outcome(:incomplete, Traffic { reports: 3 }, spent: 3),
      car_outcome(:never_told),
      car_outcome(:out_of_reach),
    ],
    transmitter: Traffic { useful: 8, redundant: 3, unheard: 2 },
    decoding_times: [[], [10, 50]],
  }
}

test "the summary adds up every car" {
  expect summary(sample_outcome(), Extras {}) == """
    Decoding times, in slots from each release
      version 1: 0 of 5 cars
      version 2: 2 of 5 cars; first 10, median 10, 90% 50, last 50

    Transmissions
      transmitter: 13 mixtures, 5 useless (3 redundant, 2 unheard)
      cars: 26 mixtures, 6 useless (4 redundant, 2 unheard)
      mixtures sent before decoding: 12
      reports with no mixture: 8
      most from one car: 17
      cars at their battery limit: 1

    Stranded cars: 3
      incomplete: 1 (row 2, bay 1)
      never told: 1 (row 2, bay 2)
      out of reach: 1 (row 4, bay 2)

    """
}

test "the car that spent most needn't have sent most, or still be there" {
  var outcome = sample_outcome()
  outcome.cars[4] = car_outcome(:left_early, Traffic { unheard: 1 }, spent: 1_000_000)
  expect traffic_section(outcome, Extras { shows_spending: true })
    .contains("  most from one car: 17\n  most spent by one car: 1000000\n")
}

expect percentile([7], 50) == 7
expect percentile([1, 2, 3], 50) == 2
expect percentile([1, 2, 3, 4, 5, 6, 7, 8, 9, 10], 90) == 9

test "the map has the layout's shape, and the summary follows it" {
  picture = """
    1.9
    x?

    .!

    0 to 9: decoded, in steps of 5 slots   x: incomplete   ?: never told   !: out of reach

    """

  expect render(:map, sample_outcome(), Extras {})
    == picture + "\n" + summary(sample_outcome(), Extras {})
}

test "the CSV has a line for each car" {
  expect render(:csv, sample_outcome(), Extras {}) == """
    row,bay,fate,slots,useful,redundant,unheard,reports
    1,1,decoded,10,10,2,1,4
    1,3,decoded,50,10,2,1,1
    2,1,incomplete,,0,0,0,3
    2,2,never told,,0,0,0,0
    4,2,out of reach,,0,0,0,0

    """
}

// The cars stand in one row.
fn outcome_of(fates: [Fate]) -> Outcome {
  Outcome {
    lot: lot.parse("#".repeat(fates.size)),
    cars: fates.map(fate => car_outcome(fate)),
    transmitter: Traffic {},
    decoding_times: [fates.filter_map(fate => fate.time()).sorted()],
  }
}

test "the times are those by which half and nine tenths of the cars had decoded" {
  outcome = outcome_of(List.filled_by(100, id => Fate.decoded(id + 1)))
  expect times_section(outcome, Extras {}).ends_with("first 1, median 50, 90% 90, last 100\n")
}

test "every stranded car is counted, and the first five are named" {
  named = "row 1, bay 1; row 1, bay 2; row 1, bay 3; row 1, bay 4; row 1, bay 5"
  expect stranded_section(outcome_of(List.filled(5, Fate.incomplete)))
    == "Stranded cars: 5\n  incomplete: 5 ({named})\n"
  expect stranded_section(outcome_of(List.filled(6, Fate.incomplete)))
    == "Stranded cars: 6\n  incomplete: 6 ({named}; ...)\n"
}

test "the map has one mark for each bay, whatever the times" {
  picture = map_of(outcome_of([:decoded(1), :decoded(each(1..=120))]))
  expect picture.lines()[0].size == 2 and picture.starts_with("0")
}

test "a lot where no car decoded has a map" {
  expect map_of(outcome_of([:never_told])).starts_with("?\n\n0 to 9: decoded, in steps of 1 slot ")
}
