// Where the cars are parked, and which can hear each other.
import ./numbers { CarId, Slot }

// A distance, in bays. One row is as far from the next as one bay is from the next.
pub type Range = F64 where it >= 0.0, "can't be negative"

// Both count from 0. Row 0 is the nearest to the transmitter.
pub data Spot { row: Size, bay: Size }

// A car that the layout draws never arrives.
pub data Stay { arrived: Slot? = none, left: Slot? = none }

// The layout's cars are numbered in reading order, and the rest as they arrive. A car that has left
// keeps its number.
pub type Lot {
  pub readonly rows: List<List<CarId?>>,  // They may differ in length.
  pub readonly spots: List<Spot>,         // Each car's last bay.
  pub readonly stays: List<Stay>,
  // The cars that haven't left, in rising order. Work that's repeated goes by this, since far more
  // cars may pass through a lot than it holds.
  pub readonly present: List<CarId>,
}
  claim @stays.size == @spots.size
  claim every id: CarId {
    @present.has(id) == (id < @stays.size and @stays[id].left is none)
  }

  // A car stands in its last bay until it leaves, and in no other.
  claim every id, spot in @spots {
    if @stays[id].left is none { car_in(@rows, spot.row, spot.bay) == id }
  }
  claim every row: Size, bay: Size {
    if car_in(@rows, row, bay) is some(id) {
      id < @spots.size and @stays[id].left is none and @spots[id] == Spot { row, bay }
    }
  }

spec fn car_in(rows: [List<CarId?>], row: Int, bay: Int) -> CarId? {
  if 0 <= row < rows.size and 0 <= bay < rows[row].size { rows[row][bay] } else { none }
}

pub proof fn no_bay_holds_two_cars(lot: Lot, one: CarId, other: CarId) {
  require one != other, lot.is_parked(one), lot.is_parked(other)
  claim lot.spots[one] != lot.spots[other]
}

pub type Action = arrive(Spot) | leave(Spot) | move(from: Spot, to: Spot)
pub data Move { slot: Slot, action: Action }

pub type LayoutError = unknown_mark(Spot) | no_cars
pub type BayError = not_drawn(Spot) | empty(Spot) | occupied(Spot)

// People count rows and bays from 1, as an editor does lines and columns.
pub Spot is Shown {
  fn text(self) -> LogLine { "row {@row + 1}, bay {@bay + 1}" }
}

pub LayoutError is Shown {
  fn text(self) -> LogLine {
    match self {
      :unknown_mark(spot) => "{spot}: expected # for a car, or . or a space for an empty bay"
      :no_cars => "the lot has no cars"
    }
  }
}

pub BayError is Shown {
  fn text(self) -> LogLine {
    match self {
      :not_drawn(spot) => "the layout doesn't draw {spot}"
      :empty(spot) => "{spot} is empty"
      :occupied(spot) => "{spot} is occupied"
    }
  }
}

// Reads a picture of the lot, which has a line for each row.
pub fn parse(layout: Str) -> Lot {
  var rows = List<List<CarId?>>(), spots = List<Spot>()
  for row, line in layout.lines() {
    var bays = List<CarId?>()
    for bay, mark in line.bytes {
      match mark {
        '#' => {
          bays.push(spots.size)
          spots.push(Spot { row, bay })
        }
        '.' | ' ' => bays.push(none)
        else => fail LayoutError.unknown_mark(Spot { row, bay })
      }
    }

    rows.push(bays)
  }

  if spots.is_empty() { fail LayoutError.no_cars }
  present: List<CarId> = List.filled_by(spots.size, id => id)
  Lot { rows, spots, stays: List.filled(spots.size, Stay {}), present }
}

pub fn Lot.is_parked(self, id: CarId) -> Bool { @stays.get(id) is some(stay) and stay.left is none }

pub spec fn Lot.is_in(self, id: CarId, spot: Spot) -> Bool { @is_parked(id) and @spots[id] == spot }

pub spec fn Lot.is_in_front(self, row_count: Size, id: CarId) -> Bool {
  @is_parked(id) and @spots[id].row < row_count
}

// Both cars are in the lot, and in range of each other from where they now stand.
pub spec fn Lot.are_in_range(self, range: Range, one: CarId, other: CarId) -> Bool {
  one != other
    and @is_parked(one)
    and @is_parked(other)
    and is_near(@spots[one], @spots[other], range)
}

// The first test follows from the second. It's here to spare the prover that step about floats.
spec fn is_near(one: Spot, other: Spot, range: Range) -> Bool {
  (down, across) = ((one.row - other.row).abs(), (one.bay - other.bay).abs())
  max(down, across) <= range.to_int_clamped(0, 1 << 56)
    and F64(down) * F64(down) + F64(across) * F64(across) <= range * range
}

// Makes a move, and returns the car that it's about.
pub fn Lot.apply(edit self, move: Move) -> CarId {
  claim if fails { identical(self, old self) }
  claim if succeeds {
    match move.action {
      :arrive(to) => result == old @spots.size and @is_in(result, to)
      :leave(from) => (old self).is_in(result, from) and not @is_parked(result)
      :move(from, to) => (old self).is_in(result, from) and @is_in(result, to)
    }
  }

  // Every other car stays as it was.
  claim if succeeds {
    @spots.size == old @spots.size + (if move.action is :arrive(_) { 1 } else { 0 })
      and every id in 0..old @spots.size {
        id == result or (@spots[id] == old @spots[id] and @stays[id] == old @stays[id])
      }
  }

  match move.action {
    :arrive(to) => {
      @check_free(to)
      id = @spots.size
      @rows[to.row][to.bay] = id
      @spots.push(to)
      @stays.push(Stay { arrived: move.slot })
      @present.push(id)
      id
    }
    :leave(from) => {
      id = @occupant(from) else fail BayError.empty(from)
      @rows[from.row][from.bay] = none
      @stays[id].left = move.slot
      @present.retain(other => other != id)
      id
    }
    :move(from, to) => {
      id = @occupant(from) else fail BayError.empty(from)
      @check_free(to)
      @rows[from.row][from.bay] = none
      @rows[to.row][to.bay] = id
      @spots[id] = to
      id
    }
  }
}

fn Lot.is_drawn(self, spot: Spot) -> Bool {
  spot.row < @rows.size and spot.bay < @rows[spot.row].size
}

fn Lot.occupant(self, spot: Spot) -> CarId? {
  if not @is_drawn(spot) { fail BayError.not_drawn(spot) }
  @rows[spot.row][spot.bay]
}

fn Lot.check_free(self, spot: Spot) {
  if @occupant(spot) is not none { fail BayError.occupied(spot) }
}

// The other cars that are no further away than `range`, in a straight line.
pub fn Lot.within(self, range: Range, id: CarId) -> List<CarId> {
  require @is_parked(id)
  claim every other: CarId { result.has(other) == @are_in_range(range, id, other) }

  here = @spots[id]
  reach = range.to_int_clamped(0, 1 << 56)  // No lot is wider than this.
  var found = List<CarId>()
  for row in max(here.row - reach, 0)..min(here.row + reach + 1, @rows.size) {
    invariant every other: CarId {
      found.has(other) == (@are_in_range(range, id, other) and @spots[other].row < row)
    }

    for bay in max(here.bay - reach, 0)..min(here.bay + reach + 1, @rows[row].size) {
      invariant every seen: CarId {
        found.has(seen)
          == (@are_in_range(range, id, seen)
            and (@spots[seen].row < row or (@spots[seen].row == row and @spots[seen].bay < bay)))
      }

      other = @rows[row][bay] else continue
      (down, across) = (F64((row - here.row).abs()), F64((bay - here.bay).abs()))
      if other != id and down * down + across * across <= range * range { found.push(other) }
    }
  }

  found
}

pub fn Lot.in_front(self, row_count: Size) -> List<CarId> {
  claim every id: CarId { result.has(id) == @is_in_front(row_count, id) }

  @present.filter(id => @spots[id].row < row_count)
}
