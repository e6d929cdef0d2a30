# Dividing a Drifting Cloud

`drift` estimates where a raft may be, by following thousands of particles through currents and
wind. Simulated nodes each advance the particles in one rectangle and pass on those that leave. They
recut the rectangles as the cloud moves, and restore saved steps after crashes or message loss. The
search map is the same as one machine's.

## Running it

    stet release -o out/drift
    out/drift examples/strait.json --out tmp/calm

That prints each step's workloads and then the density map. `--out` also saves density.csv,
workloads.csv and search.svg, a picture of both. To see that one node and a troubled cluster agree:

    out/drift examples/strait.json --nodes 1 --out tmp/alone
    out/drift examples/strait.json --nodes 12 --loss 20 --crash 0@40 --crashes 5 --out tmp/rough
    cmp tmp/alone/density.csv tmp/rough/density.csv

Standard error says what the faults cost. `--help` lists the other options, such as `--particles`,
`--steps` and `--threshold`. It exits with 1 if the network is too bad to finish, 2 for bad input and
3 if the results can't be written. A million particles take about 35 s and 600 MB on that sea.

In the history, *loads* are the particles afloat on each node before any recut, *passed* is how many
crossed to another node in that step, and *imbalance* is how far the busiest node is above an even
share, in percent.

## A sea

    {
      "cell_m": 2000,
      "step_s": 1200,
      "turbulence": 70,
      "last_seen": { "east_m": 1000, "north_m": 1000, "radius_m": 500 },
      "winds": [{ "from_hour": 0, "toward": [300, -200] }],
      "currents": [
        [[20, 0], [25, -5], null],
        [[30, 10], [35, 5], [40, 0]]
      ]
    }

Numbers are whole. Speeds are in cm/s, as `[east, north]`. The rows of `currents` run from north to
south, `null` is land, and `last_seen` is measured from the south-west corner. Each wind blows until
the next. In each step a particle moves with its cell's current, its own 2 to 4% of the wind (and up
to 1% across it), and a random eddy of up to `turbulence` along each axis. It goes there in a
straight line, and beaches in the first land cell that the line enters.

## The code

src/protocol.stet describes the rounds. A node's rules are in node.stet, worker.stet and, for node
0, leader.stet. cluster.stet runs them on the simulated network, with the crashes of crashes.stet.
particle.stet moves one particle, along a straight line from course.stet.

## What's proved, and what isn't

Proved, for any input on which the code doesn't panic:

- Every cut gives each spot of the area to exactly one rectangle.
- A recut is planned only if the loads that it's given exceed the threshold, and it leaves every
  rectangle with fewer of the surveyed particles than the busiest had. That the leader gives it the
  true loads, and does recut when that would help, is only tested.
- In a step a node drifts each of its particles once, and in a step or a recut it keeps each or sets
  it aside, never both. Each one that's set aside in the area falls in exactly one node's parcel.
- A repeated or outdated order changes nothing in a running worker. An awaited parcel is added
  whole, and is then no longer awaited. Any other changes nothing.
- A tally counts each particle under one fate. After a step, a particle is afloat only on water,
  beached only on land and out of area only off the grid. Drifting never moves the last two again.
  Finding the cell under a point is only tested.
- A particle that's carried from water along a straight course crosses no land. If it beaches, that's
  in a land cell that the course meets, and it has entered no other before. It's out of area only if
  the course ends off the grid, and if it stays afloat it goes all the way. What happens where a
  course only touches land at a corner is only tested.

Checked on every run, which panics sooner than print a wrong map:

- At each completed step, afloat, beached and out-of-area add up to the number released.
- The final cloud has each particle exactly once, and those afloat have drifted every step.

Only tested:

- That the cluster as a whole matches one machine, particle by particle at each step, and that faults
  change neither the map nor the history. The tests mix loss, repeats, delays and crashes at random,
  crash nodes before every event of a small run, and replay old messages.
- That a course gets past one land cell at a corner, and never between two. The tests compare every
  short course, among every pattern of land, with a plain model of the line.
- Which course the release, currents, wind and eddies give a particle, how even a cut is, and the
  input and output.
