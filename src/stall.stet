// Tells when the cars can do nothing more for each other. From then on, chance decides only the
// order of their reports, which no outcome shows, so those can be counted and needn't be simulated.
import ./car { Car }
import ./numbers { CarId }
import ./radio { Radio }

// No car has a mixture to send, and no report that's still to come would stir a car that can hear
// it. That lasts until a move or the transmitter brings something new.
pub fn is_stalled(cars: [Car], radio: Radio) -> Bool {
  present = radio.lot.present
  not present.any(id => cars[id].has_offer()) and not present.any(id => may_stir(cars, radio, id))
}

fn may_stir(cars: [Car], radio: Radio, speaker: CarId) -> Bool {
  if cars[speaker].reports_left() == 0 { return false }
  report = cars[speaker].report()
  radio.audience(speaker).any(id => cars[id].is_stirred_by(report))
}
