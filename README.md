# Dividing a Drifting Cloud

`drift` helps an analyst decide where to look for a raft that's lost at sea. It follows thousands of
imaginary rafts, called particles, through currents and wind, and maps where they end up. It proposes
the box that's likeliest to hold the raft, and takes in the searches that found nothing.

The work is shared by simulated nodes. Each moves the particles in its own rectangle, or territory,
and passes on those that leave. The nodes recut the territories as the cloud of particles moves, and
restore saved steps after crashes or lost messages. The map is the same as one machine's.

## Finding where to search

Run these commands from the project's folder. First build the program:

    stet release -o out/drift

**1. Get a box.** This follows the example sea for 48 hours, and asks for the best box that's 10
cells wide and 6 tall:

    out/drift examples/strait.json --box 10x6

The results end with the box's edges, in meters, and the chance that the raft is in it:

    Chances now: 54.6% afloat, 45.4% beached, 0.0% out of area
    Box 1: west 48000, south 16000, east 68000, north 28000: 30.9%

**2. Enter a search that found nothing.** Say that a plane looks there at hour 48, with an 80% chance
of seeing a raft that's in the box. This makes a copy of the sea that lists that search:

    mkdir -p tmp
    box='"west_m": 48000, "south_m": 16000, "east_m": 68000, "north_m": 28000'
    sed '1s/{/{ "searches": [{ "hour": 48, '"$box"', "detection": 80 }],/' \
      examples/strait.json > tmp/searched.json

**3. Ask again.**

    out/drift tmp/searched.json --box 10x6

The best box is now farther east:

    Search 1 at step 144: 24.7% chance of success
    Chances now: 72.1% afloat, 27.9% beached, 0.0% out of area
    Box 1: west 76000, south 18000, east 96000, north 30000: 34.3%

Add each further search to the same list, and raise `--steps` to ask about a later hour. Repeat
`--box` for several planes. `--help` lists the other options, such as `--particles`.

## Reading the results

The program first prints the history of workloads, with a line for each step. Step 0 is the release.
The *loads* are the particles afloat on each node before any recut, and *passed* is how many crossed
to another node in that step. The *imbalance* is how far the busiest node is above an even share, in
percent.

Then it prints the map, with north at the top. A digit shades a cell of water by ninths of the
heaviest one, `#` is land, and `x` is land where particles have beached.

`--out FOLDER` also saves density.csv, workloads.csv and search.svg, which is a picture of both. The
picture shades water from yellow to red, by ninths of its heaviest cell, and beaches in nine browns,
by ninths of the heaviest beach. Its key gives both scales, since a beach may be far likelier than
any water.

With searches or `--box`, the map and search.svg shade by weight, density.csv gains a `weight`
column, and search.svg outlines and numbers the searches (dashed) and the boxes (solid).

The program exits with 1 if the network is too bad to finish, 2 for bad input and 3 if the results
can't be written.

## Describing a sea

A sea is a JSON file like this one:

    {
      "cell_m": 2000,
      "step_s": 1200,
      "turbulence": 70,
      "last_seen": { "east_m": 1000, "north_m": 1000, "radius_m": 500 },
      "winds": [{ "from_hour": 0, "toward": [300, -200] }],
      "searches": [
        { "hour": 1, "west_m": 0, "south_m": 0, "east_m": 4000, "north_m": 2000, "detection": 80 }
      ],
      "currents": [
        [[20, 0], [25, -5], null],
        [[30, 10], [35, 5], [40, 0]]
      ]
    }

Numbers are whole. Speeds are in cm/s, as `[east, north]`. The rows of `currents` run from north to
south, `null` is land, and places are measured from the south-west corner. Each wind blows until the
next. You may leave out `winds` and `searches`.

Each particle is released directly on a random spot within `radius_m` of the sighting. All water
within the radius counts, even if land cuts it off from the sighting. If the spot is on land, the
particle draws another, and after 1,000 on land it's released at the sighting itself. So nothing
beaches in step 0. A spot off the grid is out of area, and isn't drawn again.

In each step a particle moves with its cell's current, its own 2 to 4% of the wind (and up to 1%
across it), and a random eddy of up to `turbulence` along each axis. It goes there in a straight
line, and beaches in the first land cell that the line enters. It then lies where it reached that
cell, so a search along the shore can find it. It's out of area if the line leaves the grid first.

## How searches and boxes are weighed

Every particle is released with a weight of 1,000,000. A search is made at the end of the first step
that ends at or after its hour, and multiplies the weight of each particle in its box by
`(100 − detection) / 100`, rounding down. But a search with detection under 100 never takes a weight
below 1, so only one with 100 can rule a particle out, and a weight of 0 stays 0. Searches may be
listed in any order of time, and their boxes may reach past the grid.

`--box` proposes the box of whole cells that holds the most weight after the last step, afloat or
beached. Each box counts only the cells that no earlier one covers.

## Nodes, faults and recuts

These commands show that one node and a troubled cluster agree. Standard error says what the faults
cost.

    out/drift examples/strait.json --nodes 1 --out tmp/alone
    out/drift examples/strait.json --nodes 12 --loss 20 --crash 0@40 --crashes 5 --out tmp/rough
    cmp tmp/alone/density.csv tmp/rough/density.csv

The territories are recut when the imbalance exceeds `--threshold`. A recut is skipped if it wouldn't
lighten the busiest node, as with 3 particles on 3 of 4 nodes.

`--rest N` keeps the territories as they are for the N steps after each recut, and the history marks
those steps `resting`. N is from 0, the default, to 1000000000. Particles drift, pass between nodes
and are searched as usual, so the map, the chances and the boxes are the same with any rest.

A recut that falls due in a rest is put off until the first step after it, and is drawn from where
the particles are then. So with `--rest 3`, a recut in step 4 allows the next in step 8. It's
dropped if by then the loads are back within the threshold, or it wouldn't lighten the busiest node,
or the run has ended. A recut that's skipped or dropped begins no rest.

Fewer recuts mean less even loads. On the example, `--rest 10` makes 14 recuts in place of 33, and
they move 32,255 particles in place of 51,424. The worst imbalance after the release rises from 79%
to 277%.

## Limits

**The drift**

- The same turbulence spreads less with shorter steps. After the example's 48 hours, 23.8% have
  beached with steps of 60 s, and 45.4% with 1,200 s.
- A step uses the wind that blows as it begins, so a long step can skip a wind.
- The wind's push is rounded toward zero, so less than 1 cm is lost along each axis in a step. That
  matters only with steps of a few seconds.
- Leeways, the particles' shares of the wind, are whole thousandths. So a strong wind with no
  turbulence can leave stripes in the map.
- Seeds that differ by a multiple of 2^32 give the same run.

**The figures and the boxes**

- A search's figure doesn't compare with a box's. It's the weight that the search took, over all that
  was released. The other figures are over the weight that's left, including what's out of area.
- After many searches, tiny weights compare only roughly. A particle that was missed five times may
  weigh the same as one that was missed ten times.
- A box that's larger than the cloud lies as far north and west as it can, and isn't centered.

**Time, memory and files**

- A million particles take about 35 s and 600 MB on the example. Each box takes about a tenth of a
  second on a million cells.
- A million particles are slow on a thousand nodes, over thousands of steps even if all have beached,
  or if nearly all of the sighting's circle is land.
- A run that's out of memory exits with 102.
- Two runs at once into one `--out` folder can leave files from both.

## What's proved

What's said here of a run is proved of every run that finishes. That's for any sea, node count,
threshold and rest, whatever messages are lost, repeated or delayed, and whichever nodes crash when.
The rest is proved of each release, move, search, map and box that's worked out.

**SPEC.md's three rules**

1. At each step, the numbers afloat, beached and out of area add up to the number released. They're
   the same as on one machine.
2. Whatever the node count, and however many steps are run, every particle ends just where it would
   if it were followed by itself on one machine.
3. Territories are recut only when the imbalance exceeds the threshold.

**Release and drift**

- A particle is released within the sighting's radius, and never on land. It's afloat if it's on the
  grid, and otherwise out of area. None has beached at step 0.
- A course starts where the particle is, and adds up that cell's current, an eddy within the
  turbulence, and its own share of the wind that blows as the step begins. That share is rounded
  toward zero, to whole cm.
- Whichever way the wind blows, it moves a particle by 2 to 4% of it, and up to 1% across it, to
  within 1 cm along each axis in a step.
- In each step, a particle follows a straight course. It never crosses land, or gets between two
  land cells that meet at a corner. If it stays afloat, it's on water at the course's end. It's out
  of area only if the course ends off the grid.

**Beaching**

- A particle beaches only in the first land cell that its course enters or ends in. If two that meet
  at a corner stop it, it beaches in the one to its east or west. Once it has beached or left the
  area, it never moves again.
- A beached particle lies in its land cell, at the point where its course first reached that cell,
  rounded down to whole cm. It's 1 cm inside if that's on the east or north border.

**Searches**

- A search changes only the weight of a particle, and only if it's in the box and not out of area.
  It multiplies that by `(100 − detection) / 100`, rounding down, but only a search with detection
  100 takes a weight below 1. A weight of 0 stays 0.
- In a run, each search counts once for each particle in its box, in its own step and in the list's
  order. So every particle's weight, and the weight that each search took, are one machine's.
- The weight that the searches took and the weight left add up to the weight released.
- If no search has detection 100, every particle ends with some weight.

**The map and the boxes**

- Each cell of the map counts and weighs just the particles that lie in it. The weights behind the
  chances count each particle once, as afloat, beached or out of area, whichever it is.
- Each box is within the grid, and no other of its size holds more weight in cells that no earlier
  box covers. Ties go to the northernmost, and then the westernmost.

**Territories, recuts and rests**

- Each spot of the area is in exactly one node's rectangle. Once a step's particles have been passed
  on, each one that's afloat is held once, by the node whose rectangle it's in.
- With `--rest N`, the N steps after each recut are a rest, and no others are. There's no recut in a
  rest, so at least N steps lie between any two recuts.
- Any other step has a recut if, and only if, its imbalance exceeds the threshold and the new
  rectangles would leave every node with fewer particles than the busiest had. The loads that are
  recorded for the new rectangles are the true ones.
- The final cloud, its weights and the weight that each search took are the same with any rest.

**Faults and saves**

- Faults don't change a run's history. Its loads are the numbers afloat in the nodes' rectangles, and
  it counts just the particles that changed nodes, by drifting (*passed*) or in a recut (*moved*).
- A node's save holds just the particles that it had at that step. The nodes go back only to a step
  that all of them have saved, and never find that save missing.

The proofs assume that a simulated disk never fails, and that the network never alters or invents a
message. They share with the code the few lines that say what a rectangle, the area and a cell's
ground are, where the sighting is, and where a course ends.

## What's checked on every run

A run panics, sooner than print a wrong map, unless both of these hold:

- The final cloud has each particle once and in order, and those afloat have drifted in every step.
  The proof that it's the same as one machine's relies on this check for their number and order.
- The numbers afloat, beached and out of area add up at each step, and a recut doesn't change them.
  No proof relies on this check.

## What's only tested

- A run finishes: it doesn't panic, loop or give up without cause, and the leader repeats and
  restores when it should. The tests mix loss, repeats, delays and crashes at random, crash nodes
  before every event of a small run, even after a long outage, and replay old messages.
- A long run stays quick, whether messages are lost or late or nodes crash.
- Each line of a cut shares the particles as evenly as any other that could be drawn. The proofs only
  show that the cut is the bisection that territories.stet describes, whatever the order of the
  points. So they don't say whether a better cut could have helped where a recut was skipped.
- A run has the same paths and workloads as one whose sea lists no searches, or that asks for no
  boxes.
- A particle is released on the first spot drawn that isn't land, so all water in the circle gets an
  even share. It's released at the sighting after 1,000 on land.
- The random draws are spread as they should be and are the same in any wind. The network and the
  crashes are as bad as was asked.
- All that comes before the run and after it is only tested too. That includes reading the sea and
  the options, passing the cloud to the map and the map to the boxes, giving each search's figure its
  number in the list, turning weights into percentages and a box into meters, and writing the text,
  CSV and SVG.

## Finding your way in the code

NOTES.md has the rules that a change must keep. In the code, a `Forecast` is what a run works out, a
`Policy` is how its nodes share the work, and a `Search` is a look in a box. These files are in src/,
and each module's own tests are at its end or in the .tests file of the same name.

| Subject | Modules | Tests of the whole command |
|-|-|-|
| Options, input and exit codes | main, sea, forecast, policy | main.tests |
| Release, wind and beaching | particle, course | end_to_end/release.tests, wind.tests and beaching.tests |
| Searches and boxes | searching, chances, boxes | end_to_end/searches.tests |
| Territories, recuts and rests | territories, balance, history | end_to_end/recuts.tests |
| The rounds, and every node's rules | protocol, node, worker, handoff, shelf | main.tests |
| The leader, which is node 0 | leader, ledger, reports | end_to_end/recuts.tests |
| The simulated network and crashes | cluster, network, crashes, agenda | main.tests |
| What's printed and saved | results, density, printout, tables, picture | main.tests |

cluster.tests compares the nodes with one machine under random faults, and samples.tests has the seas
that the tests share.

To read the proofs, start with guarantees.stet. It states the rules of whole runs, and lists the
guarantees that lie elsewhere. Three more files are only for proofs. model.stet says what a forecast
should come to, with no messages or disks. script.stet says what each round's messages should hold,
and lockstep.stet says why they come in their turn. Lemmas are in src/proofs.

`stet prove --thorough` checks the proofs. `stet test --thorough --scripts` runs the tests, and also
the scripts in test/, which try the built program on large runs.
