type Tenths = Int where 0 <= it <= 60

test "blank lines, spaces and short rows are empty bays" {
  lot = parse("#.#\r\n\n #\n")
  expect lot.spots == [Spot { row: 0, bay: 0 }, Spot { row: 0, bay: 2 }, Spot { row: 2, bay: 1 }]
  expect lot.in_front(0).is_empty()
  expect lot.in_front(2) == [0, 1] and lot.in_front(99) == [0, 1, 2]
}

test "a layout that's wrong is refused" {
  expect parse("##\n.x") fails LayoutError.unknown_mark(Spot { row: 1, bay: 1 })
  expect parse(each("", "..\n")) fails LayoutError.no_cars
}

test "a range includes its edge" {
  lot = parse("###\n###\n###")
  expect lot.within(0.0, 4).is_empty()
  expect lot.within(1.0, 4) == [1, 3, 5, 7]
  expect lot.within(each(1.5, 1.0e300, F64.infinity()), 4).size == 8
}

test "the cars in range are those that measuring every pair finds" (
  rows: List<List<Bool>>,
  tenths: Tenths,
) {
  lines = rows.map(row => row.map(is_car => if is_car { "#" } else { "." }).join(""))
  lot = parse("#\n" + lines.join("\n"))
  for id, here in lot.spots {
    var expected = List<CarId>()
    for other, there in lot.spots {
      squared = (here.row - there.row).pow(2) + (here.bay - there.bay).pow(2)
      if other != id and 100 * squared <= tenths * tenths { expected.push(other) }
    }

    expect lot.within(F64(tenths) / 10.0, id) == expected
  }
}

fn at(row: Size, bay: Size) -> Spot { Spot { row, bay } }

test "a car keeps its number and its last bay, and an arrival gets the next number" {
  var lot = parse("##\n. ")
  expect lot.apply(Move { slot: 3, action: :move(at(0, 0), at(1, 1)) }) == 0
  expect lot.apply(Move { slot: 4, action: :leave(at(0, 1)) }) == 1
  expect lot.apply(Move { slot: 5, action: :arrive(at(0, 1)) }) == 2
  expect lot.rows == [[none, 2], [none, 0]]
  expect lot.spots == [at(1, 1), at(0, 1), at(0, 1)]
  expect lot.stays == [Stay {}, Stay { left: 4 }, Stay { arrived: 5 }]
  expect lot.in_front(1) == [2] and lot.within(9.0, 0) == [2]
}

test "a move that can't be made is refused, and changes nothing" {
  (action, problem): (Action, BayError) = each(
    (:arrive(at(0, 0)), :occupied(at(0, 0))),
    (:arrive(at(1, 0)), :not_drawn(at(1, 0))),
    (:leave(at(0, 2)), :empty(at(0, 2))),
    (:leave(at(3, 0)), :not_drawn(at(3, 0))),
    (:move(at(0, 2), at(2, 0)), :empty(at(0, 2))),
    (:move(at(0, 0), at(0, 0)), :occupied(at(0, 0))),
    (:move(at(0, 0), at(0, 1)), :occupied(at(0, 1))),
    (:move(at(0, 0), at(2, 1)), :not_drawn(at(2, 1))),
  )

  var lot = parse("##.\n\n.")
  expect lot.apply(Move { slot: 0, action }) fails problem
  expect lot == parse("##.\n\n.")
}
