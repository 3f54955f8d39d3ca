# Notes

## Open questions about the spec
- Should a car that has decoded go on saying so? Here it stops after `--announcements` packets, to save
  its battery, so a neighbor that misses them all is stranded with battery to spare. The alternative is
  to repeat it now and then until the budget is spent, which leaves nothing for the next version.
- Does a report cost battery, as a mixture does? Here it does: every packet that a car sends counts
  against its budget, which is the stricter reading.
- Is the budget for each version, or for the whole stay in the lot? Here it's for the whole stay, so
  a car that spent it on one version can't pass on the next. A car that gets no answer spends all of it
  on asking, so one update that's too large for the budget can strand most of a lot for good.
- Should a car finish an old version once it hears of a newer one? Here it drops the old one as soon as
  it hears the transmitter, or a neighbor, that has some of the newer.

## Rules that must always hold
1. An update that a car decodes matches the original byte for byte.
2. A car stores a mixture only if it can't build it from those it holds, and it stores every such
   mixture of the version that it's collecting.
3. Blocks from different versions are never mixed.
4. No car exceeds its transmission budget.
5. A car sends a mixture only if a neighbor appears to lack it.
6. A car that has begun to ask goes on asking until it decodes or its budget is spent, even if a newer
   version overtakes the one that it began with.
7. The report accounts for every car and every transmission, and the same inputs give the same report.

## Other rules
- Packets are lost, each listener's by itself, but never damaged or forged.
- Packets don't collide: a car waits while it or any car in its range is sending or receiving. Cars
  that want the same slot get it in random order. Every packet takes one slot, whatever its size.
- Range is a straight-line distance, in which rows and bays are equally far apart. A blank line in the
  layout is an empty row, and counts toward `--front-rows`.
- The transmitter has its own frequency and no budget. It sends one mixture in each slot, and stops
  once the front rows have decoded, or when the next version is released.
- A car starts to ask once it stores a mixture or hears a neighbor report one. Hearing a neighbor that
  has nothing isn't enough, and a car on an older version ignores that neighbor. A car that drops a
  version asks for the newer one at once.
- A car that has started collecting and stops getting mixtures asks again after 32 slots, and then at
  doubling gaps of up to 512.
- Until it has decoded, a car keeps the last tenth of its budget for asking, and relays nothing with it.
- A car that has decoded says so in `--announcements` packets, and after that only answers requests.
- A car at its battery limit still listens, and may still decode.
- A car remembers 64 neighbors. One that it forgets is remembered again when it next asks.
- A run ends when nobody has anything more to send. There's no time limit, so a loss rate just under 1
  makes a long run.
- An empty update, or a layout with no cars, is refused.
