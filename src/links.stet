// The cars that are in one car's range.
import ./numbers { CarId }

// They're kept in rising order, so that one is quick to find even if thousands are in range.
pub type Links { pub readonly cars: List<CarId> }
  claim every later in 0..@cars.size {
    every earlier in 0..later { @cars[earlier] < @cars[later] }
  }

pub fn Links.of(take cars: List<CarId>) -> Links {
  claim every id: CarId { result.cars.has(id) == (old cars).has(id) }

  cars.sort()
  cars.dedup()
  Links { cars }
}

// Where the car is in the list, or else where it would go.
fn Links.position(self, id: CarId) -> Size {
  claim result <= @cars.size
  claim every at, other in @cars { (other < id) == (at < result) }

  @cars.partition_point(other => other < id)
}

pub fn Links.has(self, id: CarId) -> Bool {
  claim result == @cars.has(id)

  @cars.get(@position(id)) == id
}

pub fn Links.add(edit self, id: CarId) {
  claim every other: CarId { @cars.has(other) == (other == id or (old @cars).has(other)) }

  if not @has(id) { @cars.insert(@position(id), id) }
}

pub fn Links.remove(edit self, id: CarId) {
  claim every other: CarId { @cars.has(other) == (other != id and (old @cars).has(other)) }

  if @has(id) { @cars.remove(@position(id)) }
}
