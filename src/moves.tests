fn read(file: [u8]) -> List<Move> { parse(file, lot.parse("##\n\n. \n")) }

fn at(row: Size, bay: Size) -> Spot { Spot { row, bay } }

test "each form of line is read, and blank lines are skipped" {
  expect read("0 leave 1 2\r\n\n \t\n  00  arrive 1 2 \n4294967295 move 1 2 3 1") == [
    Move { slot: 0, action: :leave(at(0, 1)) },
    Move { slot: 0, action: :arrive(at(0, 1)) },
    Move { slot: 4_294_967_295, action: :move(at(0, 1), at(2, 0)) },
  ]
  expect read(each("", "\n\n")).is_empty()
}

test "a line of any other form is refused" {
  line = each(
    "5",
    "leave 1 1",
    "5 leave 1",
    "5 leave 1 1 3 1",
    "5 arrive 3 1 3 2",
    "5 move 1 1",
    "5 move 1 1 3 1 1",
    "5 Leave 1 1",
    "5\tleave 1 1",
    "-1 leave 1 1",
    "+5 leave 1 1",
    "5.0 leave 1 1",
    "4294967296 leave 1 1",
    "5 leave 0 1",
    "5 move 1 1 3 0",
    "5 leave 1 9223372036854775807",
    "5 leave 99999999999999999999 1",
    "# a comment",
  )

  expect read("\n{line}\n") fails BadLine { number: 2, problem: :wrong_form }
}

test "a line that isn't UTF-8 is refused by its number" {
  expect read(concat(["5 leave 1 1\n", [0xff]])) fails BadLine { number: 2, problem: :wrong_form }
}

test "the first bad line is named, and each is judged on the lot as the ones before left it" {
  expect read("5 leave 1 1\n\n4 leave 1 2\nx") fails BadLine { number: 3, problem: :earlier_slot }
  expect read("5 leave 1 1\n5 leave 1 1\nx") fails BadLine {
    number: 2,
    problem: :bay(:empty(at(0, 0))),
  }

  expect read("5 move 1 1 3 2\n6 arrive 1 1\n7 arrive 3 2\n1 leave 1 1") fails BadLine {
    number: 3,
    problem: :bay(:occupied(at(2, 1))),
  }

  expect read("5 arrive 2 1") fails BadLine { number: 1, problem: :bay(:not_drawn(at(1, 0))) }
}
