// The cars that are in one car's range.
import ./neighbors { CarId }

// They're kept in rising order, so that one is quick to find even if thousands are in range.
pub type Links { pub readonly cars: List<CarId> }

pub fn Links.of(take cars: List<CarId>) -> Links {
  cars.sort()
  Links { cars }
}

// Where the car is in the list, or else where it would go.
fn Links.position(self, id: CarId) -> Size { @cars.partition_point(other => other < id) }

pub fn Links.has(self, id: CarId) -> Bool { @cars.get(@position(id)) == id }

pub fn Links.add(edit self, id: CarId) {
  if not @has(id) { @cars.insert(@position(id), id) }
}

pub fn Links.remove(edit self, id: CarId) {
  if @has(id) { @cars.remove(@position(id)) }
}
