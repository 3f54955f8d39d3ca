# Notes

## Open questions about the spec
- Should rule 13 cover an arrival that no `move` line moves? It doesn't, since those reports had to stay
  as they were. With no loss, such a car can be missed only if its updated neighbors' tables are full, so
  that they forget it before they get a turn.

## Rules that must always hold
1. An update that a car decodes matches the original byte for byte.
2. A car stores a mixture only if it can't build it from those it holds, and it stores every such
   mixture of the version that it's collecting.
3. Blocks from different versions are never mixed.
4. No car spends more than its transmission budget.
5. A car sends a mixture only if a neighbor appears to lack it.
6. A car that has begun to ask goes on asking until it decodes, its budget is spent or it leaves, even
   if a newer version overtakes the one that it began with.
7. The report counts each car that was ever in the lot exactly once, and accounts for every
   transmission. The same inputs give the same report.
8. A car sends and hears only while it's in the lot, and only from the bay where it then stands.
9. Moving never changes what a car holds or what it has spent.
10. No bay ever holds two cars.
11. What a car has spent is exactly `--mixture-cost` for each mixture that it sent, plus 1 for each of
    its other packets.
12. Without `--mixture-cost`, a mixture costs 1 and no report shows what was spent.
13. If cars lose no packets, a car that a `move` line has moved, and that has battery left, never ends
    never told in range of an updated car that can still pay for a mixture.

## Other rules
- Packets are lost, each listener's by itself, but never damaged or forged.
- Packets don't collide: a car waits while it or any car in its range is sending or receiving. Cars
  that want the same slot get it in random order. Every packet takes one slot, whatever its size.
- Range is a straight-line distance, in which rows and bays are equally far apart. A blank line in the
  layout is an empty row, and counts toward `--front-rows`.
- The transmitter has its own frequency and no budget. It sends one mixture in each slot, and stops
  once the front rows have decoded, or when the next version is released. It resumes whenever a car
  that now stands in the front rows hasn't decoded the newest version released.
- Every packet that a car sends counts against its budget, whether or not anybody hears or stores it.
  Listening is free.
- A car sends a mixture only if it can pay for all of it. One that can't still asks and announces as
  usual, and corrects a sender, but doesn't answer requests. A cost above the budget is allowed, and then no car relays.
- The budget is for a car's whole stay, and not for each version. A car that gets no answer spends all
  of it on asking.
- A car drops an old version as soon as it hears the transmitter, or a neighbor, that has some of a newer.
- A car starts to ask once it stores a mixture or hears a neighbor report one. Hearing a neighbor that
  has nothing isn't enough, and a car on an older version ignores that neighbor. A car that drops a
  version asks for the newer one at once.
- A car that has started collecting and stops getting mixtures asks again after 32 slots, and then at
  doubling gaps of up to 512.
- Until it has decoded, a car keeps the last tenth of its budget for asking, and sends no mixture that
  would take any of it.
- A car that has decoded says so in `--announcements` packets, mixtures included. README.md lists the
  five cases in which it speaks after that. Before then, a mixture that was meant for it only brings its
  next announcement forward.
- A car is at its battery limit once it has spent all of its budget, and not while it has something left
  but too little for a mixture. It still listens, and may still decode.
- A car remembers 64 neighbors. One that it forgets is remembered again when it next asks.
- A car that has just arrived or moved forgets its neighbors. Battery permitting, it speaks as soon as
  the air is free, and its gaps begin again at 32 slots. If it has decoded, it makes its announcements
  afresh. If it's partway through a version, even with nothing stored, it asks.
- If such a car has no version, it announces that, as often as a decoded car would. Until it starts on
  one, it and its neighbors act as if it had decoded a version older than any, but neighbors with no
  version ignore it.
- A car that has left does nothing more. Nobody is told that a neighbor has gone.
- A packet says in which slot a `move` line last moved its sender. An arrival doesn't count as one.
- A run ends when the last move has been made and nobody has anything more to send. There's no time
  limit, so a loss rate just under 1 makes a long run.
- An empty update is refused. So is a layout with no cars, even if some would arrive.
- In a file of moves, numbers are plain digits, and any number of spaces may stand around a word. A tab
  doesn't separate words. A layout draws a bay with `#`, `.` or a space, so a blank row has none.
