# Notes

## Rules that must always hold
1. An update that a car decodes matches the original byte for byte.
2. A car stores a mixture only if it can't build it from those it holds, and it stores every such
   mixture of the version that it's collecting.
3. Blocks from different versions are never mixed.
4. No car spends more than its budget, which is for its whole stay and not for each version. It spends
   exactly the mixture cost on each mixture that it sends and 1 on each other packet, whether or not
   anybody hears it, and nothing on listening. It sends a mixture only if it can pay for all of it, and
   until it has decoded, only if that leaves a tenth of its budget, rounded down, for asking.
5. A car sends a mixture only if a neighbor appears to lack it.
6. A car that has begun to ask goes on asking until it decodes, its budget is spent or it leaves, even
   if a newer version overtakes the one that it began with.
7. The output counts each car that was ever in the lot exactly once, and accounts for every
   transmission. The same inputs give the same output.
8. A car sends and hears only while it's in the lot, and only from the bay where it then stands.
9. Moving never changes what a car holds or what it has spent.
10. No bay ever holds two cars.
11. If cars lose no packets, a car that a `move` line has moved, and that has battery left, never ends
    never told in range of an updated car that can still pay for a mixture.

## Other rules
- Each listener loses a packet independently of the others. A packet is never damaged or forged.
- Packets don't collide: a car waits while it or any car in its range is sending or receiving. Cars
  that want the same slot get it in random order.
- Range is a straight-line distance, in which rows and bays are equally far apart.
- A layout draws a bay with `#`, `.` or a space. So a blank line is a row with no bays, which still
  counts toward `--front-rows`.
- The transmitter has its own frequency and no budget. It sends one mixture of the newest version
  released in each slot in which some car that can hear it hasn't decoded that version.
- A car drops an old version as soon as it hears the transmitter, or a neighbor, that has some of a newer
  one, and asks for that at once. It ignores a neighbor that has only asked for the newer one.
- A car that stores a mixture starts to ask. If it stops getting mixtures, it asks again after 32 slots,
  and then at doubling gaps of up to 512.
- If a decoded car still has announcements to make, a mixture that was meant for it only brings the next
  one forward.
- A car remembers 64 neighbors. One that it forgets is remembered again when it next asks.
- When a car arrives or is moved, its gaps begin again at 32 slots. If it's partway through a version,
  even with nothing stored, it asks. If it has no version, it announces that as often as a decoded car
  would. Until it starts on one, it and its neighbors act as if it had decoded a version older than any,
  but neighbors with no version ignore it.
- Nobody is told that a neighbor has gone.
- A run ends when the last move has been made and nobody has anything more to send. There's no time
  limit, so a loss rate just under 1 makes a long run.
- An empty update is refused. So is a layout with no cars, even if some would arrive.
- In a file of moves, numbers are plain digits, and any number of spaces may stand around a word. A tab
  doesn't separate words.
