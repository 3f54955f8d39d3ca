# Reviews

## 2027-01-07
I read the code, its claims and its guards, and ran the built program on odd files (a byte-order mark,
CR, bad UTF-8, pipes, links, folders), each option's limits, lost output, lots of up to 5,000 cars and
some thousands of random runs with up to three versions. No run panicked or overspent a budget.

### Bugs, both fixed
1. **A request for a newer version stranded the cars on the older.** Take 30 rows of one car, the updates
   `seq 1 6000` and one byte, and `--range 1 --car-loss 0.6 --seed 11`. Cars that ask a neighbor with
   battery to spare should get an update. But row 23 overheard a request, dropped its version and fell
   silent, and the seven cars behind it asked until they were flat. With `--budget 100000000` the run
   was still going after four minutes.
2. **A lot whose batteries give out was slow to simulate.** examples/port.txt with a 2 MB update and
   `--range 6` took a minute, most of it in finding that cars had nothing for each other.

### For the owner to decide
- **Missed announcements.** With 30 rows of one car, a one-byte update and `--range 1`, cars with battery
  to spare are stranded for 0, 9 and 80 seeds of 100, at a `--car-loss` of 0.2, 0.5 and 0.7. At 0.7 with
  `--announcements 40` it's none, and in examples/port.txt it's none even at 0.8. See NOTES.md.
- **One budget for the whole stay.** In examples/port.txt, a 1 MB update flattens 578 cars. A one-byte
  update long after it then reaches only the 124 in front, where by itself it reaches 640. See NOTES.md.
- **A long range wastes mixtures.** A car supposes that a mixture it overhears reached only the neighbor
  that it was meant for. So with the README's example and `--range 100 --car-loss 0`, 913 of the cars'
  1,026 mixtures are useless. Supposing that every neighbor got it would be wrong for those out of the
  sender's range, which would have to ask again.
- **No time limit.** The README's example takes over half a minute at `--transmitter-loss 0.99999`, and
  about ten times as many slots for each further 9. A limit would need a fate for cars that are still trying.
