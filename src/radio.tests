import ./lot
import ./random_moves { random_moves }

fn radio_of(layout: Str, transmitter_loss: Loss = 0.0, car_loss: Loss = 0.0) -> Radio {
  Radio.new(lot.parse(layout), Conditions { front_rows: 1, transmitter_loss, range: 1.0, car_loss })
}

test "cars share a slot only if nobody would hear both" {
  var radio = radio_of("#####"), rng = random.new(1)
  expect radio.send(0, 7, edit rng) == [1]
  expect [0, 1, 2, 3].map(id => radio.is_clear(id, 7)) == [false, false, false, true]
  expect radio.is_clear(1, 8)
}

test "each kind of packet is lost at its own rate" {
  var radio = radio_of("#\n#", transmitter_loss: 0.1, car_loss: 0.6), rng = random.new(1)
  var from_transmitter = 0, from_car = 0
  for now in 0..10_000 {
    from_transmitter += radio.send_from_transmitter(edit rng).size
    from_car += radio.send(0, now, edit rng).size
  }

  expect 8850 < from_transmitter < 9150
  expect 3800 < from_car < 4200
}

test "a gap, or a link that loses everything, puts a car out of reach" {
  layout = "#\n#\n\n#"
  expect radio_of(layout).reachable() == [true, true, false]
  expect radio_of(layout, car_loss: 1.0).reachable() == [true, false, false]
  expect radio_of(layout, transmitter_loss: 1.0).reachable() == [false, false, false]
}

test "as many rows hear the transmitter as the conditions say" {
  front_rows = each(0..6)
  conditions = Conditions { front_rows, transmitter_loss: 0.0, range: 1.0, car_loss: 0.0 }
  var rng = random.new(1)
  expect Radio.new(lot.parse("##\n".repeat(4)), conditions).send_from_transmitter(edit rng)
    == List.filled_by(2 * min(front_rows, 4), id => id)
}

test "each listener loses a packet by itself" {
  var radio = radio_of("###", transmitter_loss: 0.5, car_loss: 0.5), rng = random.new(1)
  var from_transmitter = 0, from_car = 0
  for now in 0..4000 {
    if radio.send_from_transmitter(edit rng) == [0, 2] { from_transmitter += 1 }
    if radio.send(1, now, edit rng) == [0] { from_car += 1 }
  }

  expect 420 < from_transmitter < 580
  expect 890 < from_car < 1110
}

type Sender = Int where 0 <= it < 12

test "a car may send exactly when it's more than two hops from every other sender" (
  senders: List<Sender>,
) {
  // The last car has no neighbors.
  var radio = radio_of("#".repeat(11) + ".#"), rng = random.new(1), on_air = List<Sender>()
  for sender in senders {
    is_near = on_air.any(
      other => other == sender or (max(other, sender) < 11 and (other - sender).abs() <= 2)
    )
    expect radio.is_clear(sender, 7) == not is_near
    if is_near { continue }
    _ = radio.send(sender, 7, edit rng)
    on_air.push(sender)
  }
}

type Tenths = Int where 0 <= it <= 60

test "after any moves, a packet reaches just the cars that now stand in range" (
  seed: Int,
  tenths: Tenths,
) {
  range = F64(tenths) / 10.0
  conditions = Conditions { front_rows: 2, transmitter_loss: 0.0, range, car_loss: 0.0 }
  var radio = Radio.new(lot.parse("#.#.\n.##\n\n#..#.\n..#"), conditions), rng = random.new(seed)
  var now: Slot = 0
  for move in random_moves(radio.lot, 60, edit rng) {
    _ = radio.apply(move)
    spots = copy radio.lot.spots
    present = radio.lot.rows.flatten().filter_map(bay => bay).sorted()
    expect radio.send_from_transmitter(edit rng) == present.filter(id => spots[id].row < 2)
    for sender in present {
      now += 1
      expect radio.send(sender, now, edit rng) == present.filter(id => {
        (down, across) = (spots[id].row - spots[sender].row, spots[id].bay - spots[sender].bay)
        id != sender and 100 * (down * down + across * across) <= tenths * tenths
      })
    }
  }
}
