# Reviews

## 2027-01-07
I read the code, its claims and its guards, and ran the built program on odd files (a byte-order mark,
CR, bad UTF-8, pipes, links, folders), each option's limits, lost output, lots of up to 5,000 cars and
some thousands of random runs with up to three versions. No run panicked or overspent a budget.

### Bugs, both fixed
1. **A request for a newer version stranded the cars on the older.** Take 30 rows of one car, the updates
   `seq 1 6000` and one byte, and `--range 1 --car-loss 0.6 --seed 11`. Cars that ask a neighbor with
   battery to spare should get an update. But row 23 overheard a request, dropped its version and fell
   silent, and the seven cars behind it asked until they were flat. With `--budget 100000000` the run
   was still going after four minutes.
2. **A lot whose batteries give out was slow to simulate.** examples/port.txt with a 2 MB update and
   `--range 6` took a minute, most of it in finding that cars had nothing for each other.

### For the owner to decide
- **Missed announcements.** With 30 rows of one car, a one-byte update and `--range 1`, cars with battery
  to spare are stranded for 0, 9 and 80 seeds of 100, at a `--car-loss` of 0.2, 0.5 and 0.7. At 0.7 with
  `--announcements 40` it's none, and in examples/port.txt it's none even at 0.8. See NOTES.md.
- **One budget for the whole stay.** In examples/port.txt, a 1 MB update flattens 578 cars. A one-byte
  update long after it then reaches only the 124 in front, where by itself it reaches 640. See NOTES.md.
- **A long range wastes mixtures.** A car supposes that a mixture it overhears reached only the neighbor
  that it was meant for. So with the README's example and `--range 100 --car-loss 0`, 913 of the cars'
  1,026 mixtures are useless. Supposing that every neighbor got it would be wrong for those out of the
  sender's range, which would have to ask again.
- **No time limit.** The README's example takes over half a minute at `--transmitter-loss 0.99999`, and
  about ten times as many slots for each further 9. A limit would need a fate for cars that are still trying.

## 2027-01-07, after `--moves` and `--mixture-cost`
I read the code and its claims, and ran the built program on odd files of moves (CR, a byte-order mark,
bad UTF-8, huge numbers, pipes, links), the limits of the cost, the README's examples, and 5,000 cars
that arrive, move or leave. I checked about 100,000 random runs, with moves, costs and up to three
versions, against the tickets: spending, stays, reach, the map, and that the summary agrees with csv.
None panicked or gave a wrong figure. Below, v1 is `seq 1 6000`.

### Bugs
1. **A run in which cars ask in vain takes minutes, once the budget is scaled to the mixture cost.** The
   right answer is the same report in seconds. No car can gain anything after the first moments, and
   the budget in each case buys just the 500 mixtures that the default does.
   - Take the README's cure, but made before the car has decoded: the one move `100 move 1 1 13 60`, and
     `examples/port.txt v1 --mixture-cost 2000 --budget 1000000`. That took 127 s, to report 25 cars
     incomplete. Without those two options it takes 0.3 s, with the same times, mixtures and stranded cars.
   - Take the 5,000 cars of test/run.sh and v1, and have the 200 in front leave in slot 100. With
     `--mixture-cost 10 --budget 5000` that took 304 s, to report 4,800 incomplete. It takes 30 s even
     without those options, where the README says about 5.

### For the owner to decide
- **The cars that block an update aren't counted as at their limit.** With `examples/port.txt v1
  --mixture-cost 1000`, no car can relay, and 540 are stranded. The 62 at their limit are all stranded
  cars that asked, and the 124 that decoded have spent 10 or less. Nothing in the report says why. See NOTES.md.
- **A car that has asked until it's flat can't be rescued.** After the move in bug 1, on the defaults, add
  `300000 move 1 2 14 60` and `300000 move 1 3 13 61`. All 25 stay stranded beside two updated cars, where
  those two moves alone update all 664. One such car also makes `most spent by one car` equal the
  budget, so that figure then says nothing about the block size.
- **An arrival is easily missed.** It gets a mixture only if its announcement and the answer both get
  through. Take two rows of one car, a one-byte update, `5000 leave 2 1`, `5000 arrive 2 1` and
  `--front-rows 1 --range 1 --car-loss 0.7`. The arrival is never told for 50 seeds of 100, though it
  stands beside an updated car and both have battery to spare.
- **Cars that have left still cost time and memory.** In examples/port.txt with v1, replace one car every
  1,000 slots. 2,500 replacements take 2.4 s, 10,000 take 18 s, and 40,000 take 160 s and 1.4 GB, though
  the lot never holds more than 664. That's more cars than the spec speaks of.
