// When each version is released, and how long the cars took to decode it.
import ./numbers { CarId, Slot }
import ./update { Version }

pub type Timesheet {
  release_gap: u32,
  pub readonly by_version: List<List<Slot>>,  // In the order that the cars decoded.
  pub readonly by_car: List<Slot?>,           // For the last version.
}
  // The last version has one time for each car that has decoded it.
  claim @by_version.last() is some(times) and times.size == @by_car.count(time => time is not none)

pub fn Timesheet.new(release_gap: u32, version_count: Size, car_count: Size) -> Timesheet {
  require version_count >= 1
  claim result.by_version.size == version_count and result.by_car.size == car_count
  claim every time in result.by_car { time is none }

  Timesheet {
    release_gap,
    by_version: List.filled(version_count, List<Slot>()),
    by_car: List.filled_by(car_count, _ => none),
  }
}

pub fn Timesheet.add_car(edit self) { @by_car.push(none) }

pub fn Timesheet.release_slot(self, version: Version) -> Slot { (version - 1) * Int(@release_gap) }

// The car decoded that version in this slot. `arrived` is none if it was there from the start.
pub fn Timesheet.record(edit self, id: CarId, version: Version, now: Slot, arrived: Slot?) {
  require id < @by_car.size, 1 <= version <= @by_version.size
  proved require @by_car[id] is none
  claim @by_version.size == old @by_version.size and @by_car.size == old @by_car.size
  claim every other, time in @by_car {
    if other == id {
      (time is not none) == (version == @by_version.size)
    } else {
      time == old @by_car[other]
    }
  }

  time = now + 1 - max(@release_slot(version), arrived else 0)
  @by_version[version - 1].push(time)
  if version == @by_version.size { @by_car[id] = time }
}

test "a time counts from its version's release, and includes the slot that the car decodes in" {
  var timesheet = Timesheet.new(100, 2, 3)
  timesheet.record(0, 1, 0, arrived: none)
  timesheet.record(1, 1, 120, arrived: none)
  timesheet.record(0, 2, 130, arrived: none)
  expect timesheet.by_version == [[1, 121], [31]]
  expect timesheet.by_car.map(time => time else 0) == [31, 0, 0]
}

test "a time counts from the car's arrival, if that's later than the release" {
  var timesheet = Timesheet.new(100, 2, 0)
  timesheet.add_car()
  timesheet.record(0, 1, 44, arrived: 40)
  timesheet.record(0, 2, 130, arrived: 40)
  expect timesheet.by_version == [[5], [31]]
}
