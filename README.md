# lotmix

Thousands of new cars wait in a port, and they all need a software update. Only the nearest rows can
hear the transmitter, so the cars have to pass the update on to each other by radio, on their own
batteries. `lotmix` simulates that. You give it a picture of the lot and an update, and it tells you
how long the cars took, how many transmissions were useless, and which cars were left without the
update.

## How the cars spread an update
The update is cut into blocks, and what goes over the air is a **mixture**, which is the
exclusive-or of some of them. A car keeps each mixture that it can't build from those it already
holds. Once it has enough of them, it **decodes** the update. Long before that, it can combine what
it holds into fresh mixtures for its **neighbors**, which are the cars in range of its radio.

Cars send **packets**, and any listener may miss one. Time is counted in **slots**, and every packet
takes one slot, whatever its size. Each packet says what its sender has, and it may also carry a
mixture. A packet with no mixture is a **report**.

A car that hears a neighbor with some of the update starts to ask for it, by sending reports that
show what it lacks. A car sends a mixture only if a neighbor appears to lack it. Once a car has
decoded, it says so in a few packets, which are its **announcements**, and then it falls silent
until it's needed.

Each packet takes 1 from its sender's **budget**, which stands for its battery. A car that has spent
it all is at its **battery limit**. It sends nothing more, but listening is free, so it may still
decode.

## Run it
These commands build the program, make up an update of 29 KB, and spread it through a port of 664
cars:

    stet build
    seq 1 6000 > tmp/v1
    tmp/main examples/port.txt tmp/v1

The last one prints this:

    Decoding times, in slots from each release
      version 1: 640 of 664 cars; first 135, median 424, 90% 477, last 543

    Transmissions
      transmitter: 145 mixtures, 12 useless (12 redundant, 0 unheard)
      cars: 16536 mixtures, 4394 useless (4394 redundant, 0 unheard)
      mixtures sent before decoding: 12875
      reports with no mixture: 2747
      most from one car: 85
      cars at their battery limit: 0

    Stranded cars: 24
      out of reach: 24 (row 13, bay 62; row 13, bay 63; row 13, bay 64; row 13, bay 65; row 13, bay 66; ...)

The first file is the layout. It has a line for each row, starting with the nearest to the
transmitter. `#` is a car, and `.` or a space is an empty bay. Each file after it is one **version**
of the update, oldest first. The transmitter **releases** the first in slot 0, and each of the
others `--release-gap` slots after the one before. Here are some other things to try:

    seq 2 6001 > tmp/v2
    tmp/main examples/port.txt tmp/v1 tmp/v2 --release-gap 300                 # one version overtakes another
    tmp/main examples/port.txt tmp/v1 --car-loss 0.6 --budget 60 --format map  # a picture of the lot
    tmp/main examples/port.txt tmp/v1 --format csv                             # a line for each car
    tmp/main --help                                                            # every option and its default

The program exits with 0 even if some cars go without the update, with 2 for bad input, and with 3
if its output was lost. It also exits with 2, and prints no results, if `--budget` is so large that
the cars' reports add up to more than 2^63 - 1. The csv format has no totals, so it isn't refused
for that.

## Reading the output
**Decoding times** has a line for each version. It counts every car that decoded that version, even
one that has since dropped it for a newer version. A car's time counts from the release, or from its
arrival in the lot if that's later.

**Transmissions** counts packets. A mixture is **useless** if no car stored it. A useless mixture is
**redundant** if some car heard it, and otherwise it's **unheard**.

**Stranded cars** are those that end without the last version. Each is of one of four kinds:
- It has **left early** if it's no longer in the lot.
- It's **incomplete** if it started on that version, but didn't get enough mixtures.
- It's **never told** if it didn't start, though a chain of neighbors leads to it. A chain begins at
  the transmitter or at a car that has started on that version, in the lot as it ends.
- It's **out of reach** if no such chain leads to it.

### Results that may surprise you
A car can be stranded with battery to spare. It asks for a version only after it hears a neighbor
that has some of it, and a car that has decoded soon falls silent. So a car that misses all of that
neighbor's packets is never told, and keeps any older version. The cars that depend on it are
stranded too. With 30 rows of one car, a 2,000-byte update and `--range 1 --car-loss 0.8 --seed 8`,
28 cars are never told. With `--announcements 40`, all 30 decode.

A car can be incomplete without having asked. If it has no version at all, and hasn't arrived or
been moved, it starts on a version as soon as it overhears a request for it.

A longer range can make the simulated update far slower, because the few cars that have something
new share the air equally with all those that are asking. With one car in front of the example port,
the median is 799 slots at the default range, and 74,695 at `--range 100`:

    { echo '#'; cat examples/port.txt; } > tmp/narrow
    tmp/main tmp/narrow tmp/v1 --front-rows 1
    tmp/main tmp/narrow tmp/v1 --front-rows 1 --range 100

## Moving cars
`--moves FILE` lets cars arrive, move and leave during the run. Each line is blank, or is one of
these:

    SLOT arrive ROW BAY
    SLOT leave ROW BAY
    SLOT move ROW BAY NEWROW NEWBAY

Rows and bays count from 1, and slots run from 0 to 4294967295. The lines take effect in order, at
the start of their slot. This parks an updated car beside the 24 that were out of reach, and all 664
then decode:

    echo '2000 move 1 1 13 60' > tmp/moves
    tmp/main examples/port.txt tmp/v1 --moves tmp/moves

A line is refused if it has any other form, has an earlier slot than the one before, names a bay
that the layout doesn't draw, takes a car from an empty bay, or puts one in an occupied bay, even
its own. Then nothing is simulated, and the message names the first such line.

The output counts every car that was ever in the lot, the layout's first and then the arrivals, and
names each by its last bay. The map shows the lot as it ends, and csv gains the columns `arrived`
and `left`.

A car that has just arrived or been moved says what it has as soon as the air is free, even if
that's nothing. A car that a `move` line has moved also gets a promise. If cars lose no packets and
it has battery left, it never ends never told in range of an updated car that can still pay for a
mixture. That promise doesn't cover an arrival that's never moved, which busy neighbors may forget
before they get a turn to answer it.

## What a mixture costs
Every packet normally costs 1, so big blocks look free. With `--mixture-cost N`, where N is a whole
number from 1 to 1000000, a packet with a mixture in it takes N from the budget. A report still
takes 1.

Only when the option is given, even as 1, does the output show what was spent. The summary gains
`most spent by one car`, which includes cars that have left, and csv gains a last column, `spent`.
The other figures still count packets. These runs suppose that each 256 bytes cost as much as a
report:

    tmp/main examples/port.txt tmp/v1 --block-size 256 --mixture-cost 2      # most spent by one car: 160
    tmp/main examples/port.txt tmp/v1 --block-size 2048 --mixture-cost 9     # 140
    tmp/main examples/port.txt tmp/v1 --block-size 32768 --mixture-cost 114  # 235, with one block

A car that has too little left for a mixture can't help its neighbors. But it still sends its
reports, so it isn't at its battery limit until it has nothing left. The cost may be more than the
whole budget, and then no car passes anything on.

## When a decoded car speaks
Every packet from a decoded car says that it has decoded. The car goes on until it has sent
`--announcements` packets, mixtures included. After that, battery permitting, it speaks again in
just these cases:
1. A neighbor appears to lack something, because it has asked, or has spoken with an older version
   or none. The car sends it mixtures, if it can pay for them.
2. It hears a mixture of its version that was meant for it, so the sender thinks that it still lacks
   something. It says otherwise as soon as the air is free, in one packet for all that it has heard
   by then.
3. It can pay for a mixture, and hears a car with an older version or none, which a `move` line has
   moved since it last spoke. If it has sent nothing 32 slots later, it sends one report. That's
   called off if there was only one such car, and it's heard to have started on this version.
4. It's moved, and makes its announcements afresh.
5. It starts on a newer version, and so is no longer decoded.

## How long the program takes
5,000 cars and a 32 KB update take about 3 seconds and 200 MB. Every car holds real bytes, so both
grow with the number of cars times the update's size. A longer `--range` or a smaller `--block-size`
raises both too. If those 5,000 cars all hear each other, the run takes about 10 seconds and 750 MB.
It takes longer still if few of them hear the transmitter: about 30 seconds with 10 in front, and
nearly 3 minutes with one. A 1 MiB update at `--range 6` takes about 2 minutes.

Moving each of 5,000 cars once adds about 2 seconds, or about 15 if each has thousands in range. If
they all hear each other and all leave, that adds about 75. Cars that have left don't slow the run,
but they still take memory. In the example port, replacing 2,500 cars takes about 2 seconds and 100
MB, and replacing 20,000 takes about 17 seconds and 700 MB.

A lot has **stalled** once no car can gain anything more. Its remaining reports are then counted and
not simulated, with the same result, so it takes no longer than a lot that decodes, whatever the
budget. If the 200 cars in front of those 5,000 leave in slot 100, the run takes about 2 seconds.
But while a move or a release is still to come, every packet is simulated, which can take minutes.
The same goes for a lot in which a car might yet hear something new, however unlikely the losses
make that.

## What's proved, and what's tested
The compiler proves the rules in the first two lists. The proofs begin once the files have been
read, and end before the results are put into words. They don't say that any car ever sends or
decodes, or that a run ends without a crash.

### Proved of every run
These hold for any layout, updates, moves and losses.
- A car that decodes a version gets that update, byte for byte.
- No mixture that a car holds or sends has blocks from different versions.
- No car spends more than its budget. It's counted as at its battery limit exactly when it has spent
  all of it.
- Each packet that a car sends is counted once. The car pays exactly the mixture cost for each
  mixture, and 1 for each report.
- Each car that was ever in the lot is counted once. The last version has as many times as there are
  decoded cars.
- A car is called decoded exactly when it holds all of the last version, and any other has left
  early exactly when it's gone. Of the rest, just those that started on that version are incomplete.
  Telling never told from out of reach is only tested.
- A car sends and hears only while it's in the lot. Its packets affect only the cars that are then
  in range, and the transmitter's affect only the cars that are then in the front rows.
- No bay holds two cars, and no car stands in two bays.
- A move changes nothing that any car holds or has spent. A car that arrives holds nothing and has
  spent nothing.

### Proved of one car
These say what a car does when it hears a packet, gets a turn to send, or is told that it has
arrived or been moved. It's only tested that the simulation gives it those packets and turns, and
tells it of each move.
- A car stores a mixture exactly when it can't build it from those it holds, unless the mixture is
  of an older version than its own.
- It can build any mixture that it has stored, and it loses nothing until it starts on a newer
  version. It doesn't drop its version for a neighbor that has only asked for a newer one.
- It sends a mixture only if it believes that a neighbor lacks it, and then believes that none of
  them does.
- It believes what a neighbor on its own version says, and it drops its old beliefs when it starts
  on a newer version. Its other beliefs, such as what a neighbor on an older version lacks, are only
  tested.
- It tells the truth. Each packet says that it has no version, or that it has decoded, or exactly
  what it holds of the first part of the update that it hasn't finished.
- Once it has asked, it always plans to ask again, even if it's moved, until it decodes or its
  budget is spent. That it then does ask is only tested.
- Until it has decoded, it spends none of the last tenth of its budget, rounded down, on mixtures.
- When it arrives or is moved, it forgets its neighbors and plans to speak at once.
- Once it has decoded and fallen silent, a packet makes it plan a report in just cases 2 and 3 under
  "When a decoded car speaks", unless the packet is of a newer version. When it sends that report is
  only tested.
- Before a stalled lot is cut short, each report that's still to come is judged harmless to its
  listeners. Hearing such a report changes nothing that a car holds, nor the reports that it plans.
  That the judging covers every report, and that none would lead to a mixture, is only tested.

### Checked as the program runs
Each time that a car decodes, its bytes are compared with the update, though the proofs don't rely
on that. The program also stops if a car sends while the air is busy, or if a move is made that the
lot doesn't allow.

### Only tested
- With battery to spare and no moves, every car in reach decodes if cars lose no packets. If they do
  lose some, every car that asks decodes some version.
- The promise to a moved car, under "Moving cars", is kept.
- The decoding times, the kinds of useless mixtures and the transmitter's count are right, each
  packet is delivered once, and a stalled lot ends as it would have slot by slot. These are compared
  with a slow, plain simulation of generated lots, which is in src/plain_run.tests.
- Each move is made in its slot, and csv shows the slots in which a car arrived and left.
- A car speaks when it should, does send a mixture that it can pay for, and serves the right
  neighbor first.
- The radio loses packets and shares out slots as it should, a run ends, and the same inputs give
  the same output.
- The files and the options are read correctly, and the results are worded correctly. That includes
  finding the most that one car spent, refusing a total that's too large, and a mixture's costing 1
  by default.

## Finding your way in the code
src/car.stet has the rules that a car follows. When the air is free, a car mixes something new for
the neighbor that's furthest behind, and supposes that it arrived until that neighbor says
otherwise. src/page.stet has the coding, which cuts an update into pages of 64 blocks, and only
mixes blocks of one page.

src/network.stet runs the simulation, src/stall.stet explains why a stalled run may be cut short,
and src/output.stet puts the results into words. Each module's tests are beside it, and the scripts
in test/ try the built program. NOTES.md lists the rules that must always hold, and the smaller ones
that this page leaves out.
