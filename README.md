# Dividing a Drifting Cloud

`drift` estimates where a raft may be, by following thousands of particles through currents and
wind. Simulated nodes each advance the particles in one rectangle and pass on those that leave. They
recut the rectangles as the cloud moves, and restore saved steps after crashes or message loss. The
search map is the same as one machine's. It also takes in searches that found nothing, and says
where to look next.

## Running it

    stet release -o out/drift
    out/drift examples/strait.json --out tmp/calm

That prints each step's workloads and then the density map. `--out` also saves density.csv,
workloads.csv and search.svg, a picture of both. The picture shades water from yellow to red, by
ninths of its heaviest cell, and beaches in nine browns, by ninths of the heaviest beach. Its key
gives both scales, since a beach may be far likelier than any water.

To see that one node and a troubled cluster agree:

    out/drift examples/strait.json --nodes 1 --out tmp/alone
    out/drift examples/strait.json --nodes 12 --loss 20 --crash 0@40 --crashes 5 --out tmp/rough
    cmp tmp/alone/density.csv tmp/rough/density.csv

Standard error says what the faults cost. `--help` lists the other options, such as `--particles`,
`--steps` and `--threshold`. It exits with 1 if the network is too bad to finish, 2 for bad input and
3 if the results can't be written. A million particles take about 35 s and 600 MB on that sea.

In the history, *loads* are the particles afloat on each node before any recut, *passed* is how many
crossed to another node in that step, and *imbalance* is how far the busiest node is above an even
share, in percent.

## Resting between recuts

`--rest N` keeps the territories as they are for the N steps after each recut, and the history marks
those steps `resting`. N is from 0, the default, to 1000000000. Particles drift, pass between nodes
and are searched as usual, so the map, the chances and the boxes are the same with any rest.

A recut that falls due in a rest is put off until the first step after it, and is drawn from where
the particles are then. So with `--rest 3`, a recut in step 4 allows the next in step 8. It's
dropped if by then the loads are back within the threshold, or it wouldn't lighten the busiest node,
or the run has ended.

Fewer recuts mean less even loads. On the example, `--rest 10` makes 14 recuts in place of 33, and
they move 32,255 particles in place of 51,424. The worst imbalance after the release rises from 79%
to 277%.

## A sea

    {
      "cell_m": 2000,
      "step_s": 1200,
      "turbulence": 70,
      "last_seen": { "east_m": 1000, "north_m": 1000, "radius_m": 500 },
      "winds": [{ "from_hour": 0, "toward": [300, -200] }],
      "currents": [
        [[20, 0], [25, -5], null],
        [[30, 10], [35, 5], [40, 0]]
      ]
    }

Numbers are whole. Speeds are in cm/s, as `[east, north]`. The rows of `currents` run from north to
south, `null` is land, and `last_seen` is measured from the south-west corner. Each wind blows until
the next. In each step a particle moves with its cell's current, its own 2 to 4% of the wind (and up
to 1% across it), and a random eddy of up to `turbulence` along each axis. It goes there in a
straight line, and beaches in the first land cell that the line enters. It then lies where it
reached that cell, so a search along the shore can find it.

Each particle is released directly on a random spot within `radius_m` of the sighting. All water
within the radius counts, even if land cuts it off from the sighting. If the spot is on land, the
particle draws another, and after 1,000 on land it's released at the sighting itself. So nothing
beaches in step 0. A spot off the grid is out of area, and isn't drawn again.

The wind's push has two limits. It's rounded toward zero, so less than 1 cm is lost along each axis
in a step, which matters only with steps of a few seconds. And leeways, the particles' shares of the
wind, are whole thousandths, so a strong wind with no turbulence can still leave stripes in the map.

## Searches and boxes

`--box 10x6` proposes the box of whole cells, 10 wide and 6 tall, that's likeliest to hold the raft
after the last step, afloat or beached. On the example, that's after 48 hours:

    $ out/drift examples/strait.json --box 10x6
    ...
    Chances now: 54.6% afloat, 45.4% beached, 0.0% out of area
    Box 1: west 48000, south 16000, east 68000, north 28000: 30.9%

Say that a plane looks there and finds nothing, though it had an 80% chance of seeing a raft in the
box. Copy the sea to tmp/searched.json, and add this after its first line:

    "searches": [
      { "hour": 48, "west_m": 48000, "south_m": 16000, "east_m": 68000, "north_m": 28000, "detection": 80 }
    ],

Then ask again:

    $ out/drift tmp/searched.json --box 10x6
    ...
    Search 1 at step 144: 24.7% chance of success
    Chances now: 72.1% afloat, 27.9% beached, 0.0% out of area
    Box 1: west 76000, south 18000, east 96000, north 30000: 34.3%

Raise `--steps` to ask about a later hour. Repeat `--box` for several planes, and each box counts
only the cells that no earlier one covers. Each takes about a tenth of a second on a million cells.

Every particle is released with a weight of 1,000,000. A search is made at the end of the first step
that ends at or after its hour, and multiplies the weight of each particle in its box by
`(100 − detection) / 100`, rounding down. But a search with detection under 100 never takes a weight
below 1, so only one with 100 can rule a particle out, and a weight of 0 stays 0. After many
searches, such tiny weights compare only roughly: a particle that was missed five times may weigh
the same as one that was missed ten times.

Searches may be listed in any order of time, and their boxes may reach past the grid. A search's
figure is the weight that it took, over all that was released, and the other figures are over the
weight that's left.

With searches or `--box`, the map and search.svg shade by weight, density.csv gains a `weight`
column, and search.svg outlines and numbers the searches (dashed) and the boxes (solid).

## The code

src/protocol.stet describes the rounds. A node's rules are in node.stet, worker.stet and, for node
0, leader.stet. cluster.stet runs them on the simulated network, with the crashes of crashes.stet.
particle.stet moves one particle, along a straight line from course.stet.

A `Forecast` is what a run works out. Nodes make its sea's searches with searching.stet.
After the run, boxes.stet picks the boxes and chances.stet has the figures.

Four files are only for proofs. model.stet says what a search should come to, with no messages or
disks. script.stet says what each round's messages should hold, and lockstep.stet why they come in
their turn. guarantees.stet has the results, and is the one to read first. Lemmas are in src/proofs.

## What's proved, and what isn't

**Proved of every run that finishes,** for any sea, node count, threshold and rest, whatever
messages are lost, repeated or delayed, and whichever nodes crash when:

- Every particle ends just where it would if it were followed by itself on one machine.
- At each step, the numbers afloat, beached and out of area are the same as on one machine, and add
  up to the number released. None has beached at step 0.
- Faults don't change the history. Its loads are the numbers afloat in the nodes' rectangles, and it
  counts just the particles that changed nodes, by drifting (*passed*) or in a recut (*moved*).
- Each search counts once for each particle in its box, in its own step and in the list's order. So
  every particle's weight, and the weight that each search took, are one machine's.
- The weight that the searches took and the weight left add up to the weight released.
- If no search has detection 100, every particle ends with some weight.
- Making a search changes nothing about a particle but its weight.
- With `--rest N`, the N steps after each recut are a rest, and no others are. There's no recut in a
  rest, so at least N steps lie between any two recuts.
- Any other step has a recut if, and only if, its imbalance exceeds the threshold and the new
  rectangles would leave every node with fewer particles than the busiest had. The loads that are
  recorded for the new rectangles are the true ones.
- The final cloud, its weights and the weight that each search took are the same with any rest.
- Each spot of the area is in exactly one node's rectangle. Once a step's particles have been passed
  on, each one that's afloat is held once, by the node whose rectangle it's in.
- A node's save holds just the particles that it had at that step. The nodes go back only to a step
  that all of them have saved, and never find that save missing.

**Proved of each release, move, search, map and box that's worked out:**

- A particle is released within the sighting's radius, and never on land. It's afloat if it's on the
  grid, and otherwise out of area.
- In each step, a particle follows a straight course. It never crosses land, or gets between two
  land cells that meet at a corner. If it stays afloat, it's on water at the course's end. It's out
  of area only if the course ends off the grid.
- It beaches only in the first land cell that its course enters or ends in. If two that meet at a
  corner stop it, it beaches in the one to its east or west. Once it has beached or left the area,
  it never moves again.
- A beached particle lies in its land cell, at the point where its course first reached that cell,
  rounded down to whole cm. It's 1 cm inside if that's on the east or north border.
- A course starts where the particle is, and adds up that cell's current, an eddy within the
  turbulence, and its own share of the wind that blows as the step begins. That share is rounded
  toward zero, to whole cm.
- Whichever way the wind blows, it moves a particle by 2 to 4% of it, and up to 1% across it, to
  within 1 cm along each axis in a step.
- A search changes only the weight of a particle, and only if it's in the box and not out of area.
  It multiplies that by `(100 − detection) / 100`, rounding down, but only a search with detection
  100 takes a weight below 1. A weight of 0 stays 0.
- Each cell of the map counts and weighs just the particles that lie in it. The weights behind the
  chances count each particle once, as afloat, beached or out of area, whichever it is.
- Each box is within the grid, and no other of its size holds more weight in cells that no earlier
  box covers. Ties go to the northernmost, and then the westernmost.

**Checked on every run,** which panics sooner than print a wrong map:

- The final cloud has each particle once and in order, and those afloat have drifted in every step.
  The proof that it's the same as one machine's relies on this check for their number and order.
- The numbers afloat, beached and out of area add up at each step, and a recut doesn't change them.
  No proof relies on this check.

**Only tested:**

- That a run finishes: it doesn't panic, loop or give up without cause, and the leader repeats and
  restores when it should. The tests mix loss, repeats, delays and crashes at random, crash nodes
  before every event of a small run, even after a long outage, and replay old messages.
- That a long run stays quick, whether messages are lost or late or nodes crash.
- How even a cut is, and so whether a skipped recut could have helped. The proofs only show that
  it's the bisection that territories.stet describes, whatever the order of the points. The tests
  compare its line with every other that could be drawn.
- That a run has the same paths and workloads as one whose sea lists no searches, or that asks for
  no boxes.
- Which spot a particle is released on: that it's the first drawn that isn't land, so that all water
  in the circle gets an even share, and that it's the sighting after 1,000 on land.
- That the random draws are spread as they should be and are the same in any wind, and that the
  network and the crashes are as bad as was asked.
- All that comes before the run and after it: reading the sea and the options, passing the cloud to
  the map and the map to the boxes, giving each search's figure its number in the list, turning
  weights into percentages and a box into meters, and the text, CSV and SVG.

The proofs take a simulated disk never to fail, and the network never to alter or invent a message.
They share with the code the few lines that say what a rectangle, the area and a cell's ground are,
where the sighting is, and where a course ends.
