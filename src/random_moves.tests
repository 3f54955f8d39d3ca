import random { Rng }
import ./lot { Action, Lot, Move, Spot }

// Draws that many moves, and keeps those that the lot allows. Many share a slot with the one
// before.
pub fn random_moves(start: Lot, tries: Size, edit rng: Rng) -> List<Move> {
  var parked = copy start, moves = List<Move>(), slot = 0
  for _ in 0..tries {
    (one, other) = (random_spot(parked, edit rng), random_spot(parked, edit rng))
    action: Action = match rng.below(4) {
      0 => :arrive(one)
      1 => :leave(one)
      else => :move(one, other)
    }

    slot += rng.below([1, 4, 40, 400][rng.below(4)])
    move = Move { slot, action }
    _ = parked.apply(move) catch _ { continue }
    moves.push(move)
  }

  moves
}

fn random_spot(parked: Lot, edit rng: Rng) -> Spot {
  row = rng.below(parked.rows.size)
  Spot { row, bay: rng.below(parked.rows[row].size + 1) }
}
