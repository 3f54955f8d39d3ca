// lotmix LAYOUT UPDATE...
//
// Reads the layout, the updates and any moves, runs the simulation and prints the outcome.
import cli
import io
import ./car { MixtureCost }
import ./lot { LayoutError, Lot, Move, Range }
import ./moves { BadLine }
import ./network { Settings }
import ./outcome { TooManyReports }
import ./output { Extras, Format }
import ./page { ByteCount }
import ./radio { Conditions, Loss }

type UpdateFiles = List<cli.File> where it.size > 0
type AnnouncementCount = Int where 1 <= it <= 1 << 56

// Simulates parked cars that spread an update by recombining coded packets.
data Options {
  layout: cli.File,      // a line for each row, nearest first: # is a car, . is empty
  updates: UpdateFiles,  // a file for each version, oldest first
  // a line for each move: SLOT arrive|leave ROW BAY, or SLOT move ROW BAY NEWROW NEWBAY
  moves: cli.File?,
  front_rows: Size = 2,          // how many rows can hear the transmitter
  range: Range = 2.5,            // how far a car can be heard, in bays
  transmitter_loss: Loss = 0.1,  // the chance of missing a packet from the transmitter
  car_loss: Loss = 0.2,          // the chance of missing a packet from a car
  budget: Size = 500,            // how much each car may spend on packets
  // what a packet with a mixture costs a car, where others cost 1; also reports what was spent
  mixture_cost: MixtureCost?,
  block_size: ByteCount = 256,           // the bytes in a block
  announcements: AnnouncementCount = 8,  // how many times a car says that it has decoded
  release_gap: u32 = 1000,               // the slots from one version to the next
  seed: Int = 1,                         // the same seed gives the same run
  // a map adds a picture of the lot, and csv has a line for each car
  format: Format = :summary,
}

Options is cli.Cli {
  layout as "LAYOUT", updates as "UPDATE", moves as "--moves FILE", format as "--format"
}

type EmptyUpdate { name: Text }
type BadMoves { name: Text, line: BadLine }

fn Options.settings(self) -> Settings {
  Settings {
    conditions: Conditions {
      front_rows: @front_rows,
      transmitter_loss: @transmitter_loss,
      range: @range,
      car_loss: @car_loss,
    },
    block_size: @block_size,
    budget: @budget,
    mixture_cost: @mixture_cost else 1,
    announcements: @announcements,
    release_gap: @release_gap,
    seed: @seed,
  }
}

fn Options.extras(self) -> Extras {
  Extras { shows_stays: @moves is not none, shows_spending: @mixture_cost is not none }
}

fn read_update(file: cli.File) -> List<u8> {
  bytes = io.read(file.path())
  if bytes.is_empty() { fail EmptyUpdate { name: file.text() } }
  bytes
}

fn read_moves(file: cli.File, parked: Lot) -> List<Move> {
  bytes = io.read(file.path())
  moves.parse(bytes, parked) catch line { fail BadMoves { name: file.text(), line } }
}

fn simulate_lot(options: Options) -> Text {
  parked = lot.parse(io.read_text(options.layout.path()))
  var updates = List<List<u8>>()
  for file in options.updates { updates.push(read_update(file)) }
  planned = if options.moves is some(file) { read_moves(file, parked) } else { [] }
  outcome = network.run(parked, updates, options.settings(), planned)
  output.render(options.format, outcome, options.extras())
}

fn main() -> u8 {
  options = cli.read<Options>("lotmix") catch e { return cli.report(e) }
  text = simulate_lot(options) catch e {
    return match e {
      io.Error(problem) => io.report(2, "lotmix: {problem}")
      LayoutError(problem) => io.report(2, "lotmix: {options.layout.text()}: {problem}")
      EmptyUpdate(update) => io.report(2, "lotmix: {update.name}: the update is empty")
      BadMoves(bad) => io.report(2, "lotmix: {bad.name}: {bad.line}")
      TooManyReports(_) =>
        io.report(2, "lotmix: the cars sent too many reports to count, so try a smaller --budget")
    }
  }

  io.with_stdout(add => add(text)) catch e {
    return io.report(3, "lotmix: the output is incomplete: {e}")
  }

  0
}
