# lotmix

Thousands of cars wait in a port, and only the nearest rows can hear the update transmitter. Each car
keeps exclusive-or mixtures of the update's blocks, and broadcasts fresh mixtures that a neighbor
appears to lack, even before it can decode anything itself. `lotmix` simulates that, and reports
decoding times, useless transmissions and stranded cars.

## Run it

    stet build
    seq 1 6000 > tmp/v1
    seq 2 6001 > tmp/v2
    tmp/main examples/port.txt tmp/v1

That prints:

    Decoding times, in slots from each release
      version 1: 640 of 664 cars; first 135, median 424, 90% 477, last 543

    Transmissions
      transmitter: 145 mixtures, 12 useless (12 redundant, 0 unheard)
      cars: 16536 mixtures, 4394 useless (4394 redundant, 0 unheard)
      mixtures sent before decoding: 12875
      reports with no mixture: 2747
      most from one car: 85
      cars at their battery limit: 0

    Stranded cars: 24
      out of reach: 24 (row 13, bay 62; row 13, bay 63; row 13, bay 64; row 13, bay 65; row 13, bay 66; ...)

A layout has a line for each row, starting with the nearest to the transmitter. `#` is a car, and `.`
or a space is an empty bay. Each file after it is one version of the update, oldest first.

    tmp/main examples/port.txt tmp/v1 --car-loss 0.6 --budget 60 --format map  # where cars are stranded
    tmp/main examples/port.txt tmp/v1 tmp/v2 --release-gap 300                 # one version overtakes another
    tmp/main examples/port.txt tmp/v1 --format csv                             # a line for each car
    tmp/main --help                                                            # every option and its default

It exits with 0 even if cars are stranded, with 2 for bad input, and with 3 if output was lost. It also
exits with 2 and no report if `--budget` is so large that the cars' reports add up to more than 2^63 - 1.
csv has no totals, so it isn't refused for that.

## How long it takes
5,000 cars and a 32 KB update take about 3 seconds and 200 MB. Every car holds real bytes, so both
grow with the number of cars times the update's size. A longer `--range` or a smaller `--block-size`
raises both too: if those 5,000 cars all hear each other, it's about 10 seconds and 750 MB. The time then
goes by the packets, and there are more if few cars hear the transmitter. With 10 in front it's about 30
seconds, and with one it's nearly 3 minutes. A 1 MiB update at `--range 6` takes about 2 minutes.

A lot has stalled once no car can gain anything more. Its remaining reports are then counted and not
simulated, with the same result, so it takes no longer than a lot that decodes, whatever the budget. If
the 200 cars in front of those 5,000 leave in slot 100, that's about 2 seconds.

A stall with a move or a release still to come is simulated packet by packet until then, which can take
minutes. So is a lot in which a car might yet hear something new, however unlikely the losses make that.

## Moving cars
`--moves FILE` lets cars arrive, move and leave during the run. Each line is blank, or one of:

    SLOT arrive ROW BAY
    SLOT leave ROW BAY
    SLOT move ROW BAY NEWROW NEWBAY

Rows and bays count from 1, and slots run from 0, the first release, to 4294967295. Lines take effect
in order, at the start of their slot. This parks an updated car beside the 24 that were out of reach,
and all 664 then decode:

    echo '2000 move 1 1 13 60' > tmp/moves
    tmp/main examples/port.txt tmp/v1 --moves tmp/moves

A line is refused if it has any other form, has an earlier slot than the one before, names a bay that
the layout doesn't draw, takes a car from an empty bay, or puts one in an occupied bay, even its own.
Then nothing is simulated, and the message names the first such line.

The report counts every car that was ever in the lot, the layout's first and then the arrivals, and
names each by its last bay. The map shows the lot as it ends, and csv gains the columns `arrived` and
`left`. Moving each of 5,000 cars once adds about 2 seconds, or about 15 if each has thousands in range.
If they all hear each other and all leave, that adds about 75.

Cars that have left don't slow the run, but they still take memory. In the example port, replacing 2,500
cars takes about 2 seconds and 100 MB, and replacing 20,000 about 17 seconds and 700 MB.

## What a mixture costs
Each packet takes 1 from its sender's `--budget`, so big blocks look free. With `--mixture-cost N`, a
whole number from 1 to 1000000, a packet with a mixture in it takes N in all, whether or not anybody
hears it. Other packets still take 1, listening is free, and every packet still takes one slot.

When the option is given, even as 1, the summary gains `most spent by one car`, which includes cars that
have left, and csv gains a last column, `spent`. The other figures still count packets. Say that each
256 bytes cost as much as a report:

    tmp/main examples/port.txt tmp/v1 --block-size 256 --mixture-cost 2      # most spent by one car: 160
    tmp/main examples/port.txt tmp/v1 --block-size 2048 --mixture-cost 9     # 140
    tmp/main examples/port.txt tmp/v1 --block-size 32768 --mixture-cost 114  # 235, with one block

A car sends a mixture only if it can pay for all of it. One that can't may still ask and announce, so
it isn't at its battery limit until it has nothing left, though it can't help its neighbors.

## Reading the report
- A **slot** is the time that one packet takes. Times are for the cars that decoded, and count from
  the release or the car's arrival, whichever is later.
- A mixture is **useless** if no car stored it. It's **redundant** if some car heard it, and otherwise
  **unheard**.
- A car is **stranded** if it ends without the last version. It has **left early** if it's gone.
  Otherwise it's **incomplete** if it started on that version but didn't get enough mixtures, **never
  told** if it didn't start though a chain of links leads to it, and **out of reach** if none does.
  A chain begins at the transmitter or at a car that has started on that version, in the lot as it ends.

Links and batteries aren't always enough. A car asks for a version only after it hears a neighbor that
has some of it, and a car that has decoded soon falls silent, as the next section says. A car that misses
all of its packets stays stranded with battery to spare, and so do the cars that depend on it. It's never
told, and keeps any older version. But a car that has no version at all, and hasn't arrived or moved,
starts on one if it overhears a request for it, so it ends incomplete without having asked. With 30 rows
of one car, a 2,000-byte update and `--range 1 --car-loss 0.8 --seed 8`, 28 cars are never told. With
`--announcements 40`, all 30 decode.

## When a decoded car speaks
Every packet that it sends says that it has decoded. It goes on until it has sent `--announcements`
packets, mixtures included. After that, battery permitting, it speaks again in just these cases:
- A neighbor appears to lack something, because it has asked, or has spoken with an older version or
  none. The car sends it mixtures, if it can pay for them.
- It hears a mixture of its version that was meant for it, so the sender thinks that it still lacks
  something. It says otherwise as soon as the air is free, in one packet for all that it has heard by then.
- It can pay for a mixture, and hears a car with an older version or none, which a `move` line has moved
  since it last spoke. If it has sent nothing 32 slots later, it sends one report. That's called off
  if there was only one such car, and it's heard to have started on this version.
- It's moved, and makes its announcements afresh.
- It starts on a newer version, and so is no longer decoded.

## How it works
An update is cut into pages of 64 blocks, and a mixture combines blocks of one page. Every packet that
a car sends reports exactly what it can derive of its first unfinished page. When the air is free, a
car mixes something new for the neighbor that's furthest behind, and supposes that it arrived until
that neighbor says otherwise. A car that has just arrived or moved says at once what it has, even if
that's nothing.

src/car.stet has the rules that a car follows, src/page.stet the coding, src/network.stet the
simulation, and src/stall.stet the test for a stall. NOTES.md has the smaller rules.

## What's proved, and what's tested
Proved of a run, for every layout, list of updates, list of moves and pattern of losses:
- Whatever version a car decodes, it gets that update, byte for byte.
- No mixture that a car holds or sends has blocks from different versions.
- A car is reported as decoded exactly when it holds all of the last version. Any other car has left
  early if it's gone, and otherwise is incomplete exactly when it has started on that version. Which of
  the rest are never told, and which out of reach, is only tested.
- Each of the layout's cars and each arrival is counted once. The last version has as many decoding
  times as there are decoded cars.
- A car sends and hears only while it's in the lot. Its packets affect only cars in range of where it
  then stands, and the transmitter affects only cars that are then in the front rows.
- A move changes nothing that any car holds or has spent, and an arrival has stored and spent nothing.
- No bay holds two cars, and no car stands in two bays.
- Each packet is counted once in its car's total. What a car has spent is exactly the mixture cost for
  each of its mixtures, plus 1 for each of its other packets.
- No car spends more than its budget, and a car is reported at its battery limit exactly when it has
  spent all of it.

Proved of what a car does when it hears a packet, gets a turn to send, or is told that it has arrived or
moved. It's only tested that the simulation gives it those packets and turns, and tells it of each move.
- It stores a mixture, from the transmitter or a neighbor, exactly when the mixture isn't of an older
  version and it can't build it from those it holds. That includes its first mixture, and the first of
  a newer version.
- It can build a mixture once it has stored it, and it loses nothing that it could build before, until
  it starts on a newer version. It doesn't leave its version for a neighbor that has only asked for one.
- Once it has asked, it always has another request planned, even if it's moved, until it decodes or its
  budget is spent. That it sends the request, unless it has left, is only tested.
- When it's told that it has arrived or moved, it forgets its neighbors, and plans to speak at once.
- Each packet says truly that it has no version, or has decoded, or else what it holds of its first
  unfinished page.
- It sends a mixture only if it believes that some neighbor can't build it. Afterwards it believes that
  of no neighbor.
- It believes a neighbor's report of the same version, and drops its old beliefs when it starts on a
  newer one. Its other beliefs, such as what a neighbor on an older version lacks, are only tested.
- Until it has decoded, it sends no mixture that takes any of the last tenth of its budget, rounded down.
- Once it has decoded and fallen silent, a packet that isn't of a newer version makes it plan a report
  exactly in the second and third cases under "When a decoded car speaks". When it sends that is only tested.
- A report that the test for a stall takes to be harmless changes nothing that it holds, nor the reports
  that it has planned. That it leads to no mixture is only tested.

The proofs begin once the files have been read, and end before the report is put into words. They don't
say that any car ever sends or decodes, or that a run ends without a panic.

Checked at run time: each time that a car decodes, its bytes are compared with the update, though the
proofs don't rely on that. The radio refuses a packet if the air isn't clear, and a move that the lot
doesn't allow.

Only tested:
- With battery to spare and no moves, every car in reach decodes if cars lose no packets. With losses,
  every car that asks decodes some version. The limit under "Reading the report" applies otherwise.
- If cars lose no packets, a car that a `move` line has moved, and that has battery left, never ends never
  told in range of an updated car that can still pay for a mixture.
- The decoding times, the kinds of useless mixtures, the transmitter's count, that each packet is
  delivered once, and that counting a stall's reports gives what simulating them would. These are compared
  with a slow, plain run (src/plain_run.tests) on generated lots.
- That each move is made in its slot, and the slots in which a car arrived and left.
- When a car speaks, that it does send a mixture that it can pay for, and which neighbor it serves first.
- The radio's losses and sharing of slots, that a run ends, and that the same inputs give the same report.
- Reading the layout, the update files, the moves and the options, and the report's text. That includes
  finding the most that one car spent, refusing a total that's too large, and that a mixture costs 1 without `--mixture-cost`.
