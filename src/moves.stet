// Reads the file that says when cars arrive, move and leave.
import ./lot { Action, BayError, Lot, Move, Spot }

pub type Problem = wrong_form | earlier_slot | bay(BayError)

// Lines count from 1, and blank ones count too.
pub data BadLine { number: Int, problem: Problem }

const forms: LogLine = "SLOT arrive|leave ROW BAY or SLOT move ROW BAY NEWROW NEWBAY"
const limits: LogLine = "slots from 0 to 4294967295, and rows and bays from 1"

pub BadLine is Shown {
  fn text(self) -> LogLine {
    match @problem {
      :wrong_form => "line {@number}: expected {forms}, with {limits}"
      :earlier_slot => "line {@number}: its slot is earlier than the one before"
      :bay(problem) => "line {@number}: {problem}"
    }
  }
}

// Tries each move on a copy of the lot, so that a run can make all of those that are returned.
pub fn parse(file: [u8], start: Lot) -> List<Move> {
  var moves = List<Move>(), parked = copy start
  for index, line in file.lines() {
    if line.trim().is_empty() { continue }
    number = index + 1
    move = parse_move(line) else fail BadLine { number, problem: :wrong_form }
    if moves.last() is some(before) and move.slot < before.slot {
      fail BadLine { number, problem: :earlier_slot }
    }

    _ = parked.apply(move) catch e { fail BadLine { number, problem: :bay(e) } }
    moves.push(move)
  }

  moves
}

fn parse_move(line: [u8]) -> Move? {
  text = try line.utf8()
  words = text.split(' ').filter(word => not word.is_empty())
  action: Action = match words {
    [_, "arrive", row, bay] => :arrive(try parse_spot(row, bay))
    [_, "leave", row, bay] => :leave(try parse_spot(row, bay))
    [_, "move", row, bay, new_row, new_bay] =>
      :move(try parse_spot(row, bay), try parse_spot(new_row, new_bay))
    else => return none
  }

  slot = try u32.of(try words[0].parse_digits(10))
  Move { slot, action }
}

fn parse_spot(row: Str, bay: Str) -> Spot? {
  Spot { row: try parse_position(row), bay: try parse_position(bay) }
}

// The file counts from 1, and a Spot from 0.
fn parse_position(word: Str) -> Size? {
  number = try word.parse_digits(10)
  Size.of(number - 1)
}
