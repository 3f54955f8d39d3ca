# Reviews

## 2027-01-07
I read the code, its claims and its guards, and ran the built program on odd files (a byte-order mark,
CR, bad UTF-8, pipes, links, folders), each option's limits, lost output, lots of up to 5,000 cars and
some thousands of random runs with up to three versions. No run panicked or overspent a budget.

### Bugs, both fixed
1. **A request for a newer version stranded the cars on the older.** Take 30 rows of one car, the updates
   `seq 1 6000` and one byte, and `--range 1 --car-loss 0.6 --seed 11`. Cars that ask a neighbor with
   battery to spare should get an update. But row 23 overheard a request, dropped its version and fell
   silent, and the seven cars behind it asked until they were flat. With `--budget 100000000` the run
   was still going after four minutes.
2. **A lot whose batteries give out was slow to simulate.** examples/port.txt with a 2 MB update and
   `--range 6` took a minute, most of it in finding that cars had nothing for each other.

### For the owner to decide
- **Missed announcements.** With 30 rows of one car, a one-byte update and `--range 1`, cars with battery
  to spare are stranded for 0, 9 and 80 seeds of 100, at a `--car-loss` of 0.2, 0.5 and 0.7. At 0.7 with
  `--announcements 40` it's none, and in examples/port.txt it's none even at 0.8. See NOTES.md.
- **One budget for the whole stay.** In examples/port.txt, a 1 MB update flattens 578 cars. A one-byte
  update long after it then reaches only the 124 in front, where by itself it reaches 640. See NOTES.md.
- **A long range wastes mixtures.** A car supposes that a mixture it overhears reached only the neighbor
  that it was meant for. So with the README's example and `--range 100 --car-loss 0`, 913 of the cars'
  1,026 mixtures are useless. Supposing that every neighbor got it would be wrong for those out of the
  sender's range, which would have to ask again.
- **No time limit.** The README's example takes over half a minute at `--transmitter-loss 0.99999`, and
  about ten times as many slots for each further 9. A limit would need a fate for cars that are still trying.

## 2027-01-07, after `--moves` and `--mixture-cost`
I read the code and its claims, and ran the built program on odd files of moves (CR, a byte-order mark,
bad UTF-8, huge numbers, pipes, links), the limits of the cost, the README's examples, and 5,000 cars
that arrive, move or leave. I checked about 100,000 random runs, with moves, costs and up to three
versions, against the tickets: spending, stays, reach, the map, and that the summary agrees with csv.
None panicked or gave a wrong figure. Below, v1 is `seq 1 6000`.

### Bugs
1. **A run in which cars ask in vain takes minutes, once the budget is scaled to the mixture cost.** The
   right answer is the same report in seconds. No car can gain anything after the first moments, and
   the budget in each case buys just the 500 mixtures that the default does.
   - Take the README's cure, but made before the car has decoded: the one move `100 move 1 1 13 60`, and
     `examples/port.txt v1 --mixture-cost 2000 --budget 1000000`. That took 127 s, to report 25 cars
     incomplete. Without those two options it takes 0.3 s, with the same times, mixtures and stranded cars.
   - Take the 5,000 cars of test/run.sh and v1, and have the 200 in front leave in slot 100. With
     `--mixture-cost 10 --budget 5000` that took 304 s, to report 4,800 incomplete. It takes 30 s even
     without those options, where the README says about 5.

### For the owner to decide
- **The cars that block an update aren't counted as at their limit.** With `examples/port.txt v1
  --mixture-cost 1000`, no car can relay, and 540 are stranded. The 62 at their limit are all stranded
  cars that asked, and the 124 that decoded have spent 10 or less. Nothing in the report says why. See NOTES.md.
- **A car that has asked until it's flat can't be rescued.** After the move in bug 1, on the defaults, add
  `300000 move 1 2 14 60` and `300000 move 1 3 13 61`. All 25 stay stranded beside two updated cars, where
  those two moves alone update all 664. One such car also makes `most spent by one car` equal the
  budget, so that figure then says nothing about the block size.
- **An arrival is easily missed.** It gets a mixture only if its announcement and the answer both get
  through. Take two rows of one car, a one-byte update, `5000 leave 2 1`, `5000 arrive 2 1` and
  `--front-rows 1 --range 1 --car-loss 0.7`. The arrival is never told for 50 seeds of 100, though it
  stands beside an updated car and both have battery to spare.
- **Cars that have left still cost time and memory.** In examples/port.txt with v1, replace one car every
  1,000 slots. 2,500 replacements take 2.4 s, 10,000 take 18 s, and 40,000 take 160 s and 1.4 GB, though
  the lot never holds more than 664. That's more cars than the spec speaks of.

## 2027-01-07, on long ranges, narrow fronts and many versions
I looked where the last review didn't: ranges from 1 to 200 in lots of up to 5,010 cars, lots with few
cars in front, a column of 5,000, updates of up to 10 MB, 200 versions, odd spellings of the options, the
same content twice, and files in the wrong order. One car's mean time from the transmitter agrees with
theory, at four sizes and three loss rates. I checked about 63,000 random runs, with up to five versions
and some with over 64 neighbors, for cars that are stranded with battery to spare. One run had such a car
without any loss (the last item below). Nothing panicked, and I saw no wrong figure.

Below, v1 is `seq 1 6000`, m1 is 1 MiB of zeros, and `lot` is the 5,000 cars of test/run.sh. Times marked *
were taken with up to three other runs going on the 4 cores.

### Bugs
1. **A long range takes minutes if few cars hear the transmitter, even when every car decodes.** Put a row
   of 10 cars in front of `lot`, and run it with `v1 --front-rows 1 --range 200`. The right answer is the
   same report in about the 20 seconds that the README gives for 5,000 cars that all hear each other.
   It took 137 s, where `lot v1 --range 200` takes 18 s. With one car in place of the 10, I stopped it
   after 590 s*. Both take 3 or 4 s at the default range. With one car in front of examples/port.txt,
   the update `seq 1 40000` and `--front-rows 1 --range 100 --budget 5000`, 665 cars took 166 s*.
2. **A run that stalls takes minutes on the default budget too, once the range is longer.** The right
   answer is the same report in seconds. This may be the last review's bug 1, which is still open, but
   it needs no moves and no larger budget, so try a cure for that on these as well.
   - `lot v1 --range 200 --mixture-cost 1000` was still going after 500 s*, though no car can relay, and
     nothing can change once the front rows have decoded. `examples/port.txt v1 --range 100
     --mixture-cost 1000` took 55 s, where either option alone takes under a second.
   - `lot m1 --range 6` took 397 s*, to report 4,800 cars incomplete. With `--budget 100000` it sends about
     as many packets, and updates every car, in 155 s*. That's the first review's bug 2 in a larger lot.

### For the owner to decide
- **A car gives up a working update for one that it can't finish, and the report doesn't show it.** With
  `examples/port.txt v1 m1`, the summary says `version 1: 640 of 664 cars`. But 516 of those dropped it for
  version 2, and end with no whole version. No format says which older version a stranded car still has.
- **A long range can make the simulated update far slower.** With one car in front of examples/port.txt
  and `v1 --front-rows 1`, the median is 799 slots at the default range and 74,695 at `--range 100`. The one
  car with anything new shares the air equally with 664 that are asking, and they send 71,000 reports.
- **A car may say that it has decoded more than `--announcements` times,** which README.md and NOTES.md
  rule out. Take the layout `#.`, a one-byte update, `5000 arrive 1 2` and `--transmitter-loss 0
  --car-loss 0.5 --announcements 1 --seed 29`. The arrival decodes in its first slot and never asks, so it
  should send 2 reports, and it sends 3. A test in src/car.tests has a decoded car correct a neighbor that
  sends it a mixture, so this looks deliberate, and it may be the words that should change.
- **A car that's moved can be missed with no loss at all.** Take the rows `.##.` and `....`, a one-byte
  update, `5000 arrive 2 1`, `5001 move 2 1 2 4` and `--front-rows 1 --range 1.5 --car-loss 0
  --announcements 1`. The arrival ends never told, beside an updated car, for 17 seeds of 100. With 2
  announcements it's none. The README promises decoding without loss only if there are no moves.
