// Where the cars are parked, and which can hear each other.
import ./neighbors { CarId }

// A distance, in bays. One row is as far from the next as one bay is from the next.
pub type Range = F64 where it >= 0.0, "can't be negative"

// Both count from 0. Row 0 is the nearest to the transmitter.
pub data Spot { row: Size, bay: Size }

// Cars are numbered in reading order. Rows may differ in length.
pub type Lot { pub readonly rows: List<List<CarId?>>, pub readonly spots: List<Spot> }

pub type LayoutError = unknown_mark(Spot) | no_cars

// People count rows and bays from 1, as an editor does lines and columns.
pub Spot is Shown {
  fn text(self) -> LogLine { "row {@row + 1}, bay {@bay + 1}" }
}

pub LayoutError is Shown {
  fn text(self) -> LogLine {
    match self {
      :unknown_mark(spot) => "{spot}: expected # for a car, or . or a space for an empty bay"
      :no_cars => "the lot has no cars"
    }
  }
}

// Reads a picture of the lot, which has a line for each row.
pub fn parse(layout: Str) -> Lot {
  var rows = List<List<CarId?>>(), spots = List<Spot>()
  for row, line in layout.lines() {
    var bays = List<CarId?>()
    for bay, mark in line.bytes {
      match mark {
        '#' => {
          bays.push(spots.size)
          spots.push(Spot { row, bay })
        }
        '.' | ' ' => bays.push(none)
        else => fail LayoutError.unknown_mark(Spot { row, bay })
      }
    }

    rows.push(bays)
  }

  if spots.is_empty() { fail LayoutError.no_cars }
  Lot { rows, spots }
}

// The other cars that are no further away than `range`, in a straight line.
pub fn Lot.within(self, range: Range, id: CarId) -> List<CarId> {
  here = @spots[id]
  reach = range.to_int_clamped(0, 1 << 56)  // No lot is wider than this.
  var found = List<CarId>()
  for row in max(here.row - reach, 0)..min(here.row + reach + 1, @rows.size) {
    for bay in max(here.bay - reach, 0)..min(here.bay + reach + 1, @rows[row].size) {
      other = @rows[row][bay] else continue
      (down, across) = (F64(row - here.row), F64(bay - here.bay))
      if other != id and down * down + across * across <= range * range { found.push(other) }
    }
  }

  found
}

pub fn Lot.in_front(self, row_count: Size) -> List<CarId> {
  List.filled_by(@spots.count(spot => spot.row < row_count), id => id)
}
