# Reviews

## 2027-01-07, at 042f64b

I found no wrong answer, lost data or panic, and two cases of minutes of work where seconds would do.

### What I tried

- 1,500 random seas with searches and boxes, each on one node and on up to 40 with a rest, crashes
  and lost, late and repeated messages. The maps and chances agreed, the fates added up, and every
  recut and `resting` mark kept its rule. Searches changed no workload. The chances and boxes equal
  those worked out from density.csv, wherever that shows all the weight.
- Files cut short, doubled, with a key twice, in UTF-16, piped in or behind a link. Options at their
  edges. `--out` on a link, on a file and on a folder that's partly blocked, and a full disk for
  standard output. Each either worked or was refused with a reason.
- A million particles, a million steps, 20,000 nodes, 20,000 searches, 4 million cells, 100,000
  crashes and 90% loss. The eddies' spread has the right size and shape.
- I checked that search.svg is well formed, but had nothing to view it with.

### Bugs

**1. A long run on a lossy network takes minutes.** This follows 100 particles for four days, in
steps of a second:

    sed 's/"step_s": 1200/"step_s": 1/' examples/strait.json > tmp/fine.json
    tmp/main tmp/fine.json --particles 100 --steps 345600 --loss 20

It should take a few seconds. It takes 1.6 s with no loss, and the loss only doubles the messages,
from 7.4 to 14.1 million, since each restore goes back at most 10 steps. It took 291 s. The output is
right, but twice the steps take about five times as long:

| `--steps` | No loss | `--loss 20` | Messages with loss |
|-|-|-|-|
| 43200 | 0.3 s | 2.0 s | 1.7 million |
| 86400 | 0.6 s | 9.7 s | 3.5 million |
| 172800 | 1.0 s | 60 s | 6.9 million |
| 345600 | 1.6 s | 291 s | 14.1 million |

On the example itself, `--particles 100 --steps 1000000` takes 3.4 s. With `--loss 10`, I stopped it
after 280 s.

**2. A large cloud on a thousand nodes takes minutes.** This matters less, since few will simulate so
many.

    tmp/main examples/strait.json --particles 1000000 --nodes 2000

It should take well under a minute. That cloud takes 8 s on 6 nodes, and a run with more messages than
this one (`--nodes 20000` with 5,000 particles) takes 18 s. It took 223 s, and 111 s with
`--nodes 1000`. The fates that it prints are right.

### For the owner to decide

README.md or NOTES.md gives each of the first five as a rule. I tried them, and they could hurt.

- **Searches that can miss may still rule out everything.** On the example, five searches of the
  whole grid with `"detection": 95` print "The searches rule out every particle" and propose no box.
  The weights were rounded down to nothing, though the raft is as likely to be in each place as it
  was before.
- **A search of the shoreline misses the rafts on it.** With 2 km cells, `[[[100, 0], null]]` beaches
  every raft at 2,000 m east. A later search from 1,500 to 2,500 m with `"detection": 100` has a 0.0%
  chance, and that shore is proposed again. Beached rafts count as lying at 3,000 m, mid-cell.
- **A strong wind with no turbulence leaves false gaps in the map.** A wind of `[1500, 0]` for 48
  hours, from a sighting with no radius on 1 km cells, leaves most cells inside the cloud empty.
- **Very short steps lose a light wind, with no warning.** A wind of `[24, 0]` for 48 hours carries
  rafts about 1 km with `"step_s": 1200`, and nowhere with `"step_s": 1`.
- **A recut that was put off may never be made,** which is NOTES.md's open question. On the example
  with `--particles 50 --rest 5`, one falls due in the rest before step 60. That step's imbalance is
  46%, so it's dropped. The ticket would make it, and SPEC.md forbids it.
- **Seeds that differ by a multiple of 2^32 give the same run,** as `--seed 1` and
  `--seed 4294967297` do. Nothing says so.

## 2027-01-07, at f983f98, a second review

I found no wrong answer, lost data or panic, and one more slow case, a minor one. The code is the same
as in the review above, so its two bugs are still open.

### What I tried

- 1,000 random seas with no turbulence, against a model of NOTES.md's rules that I wrote in exact
  fractions. They had courses through corners, changing winds, searches, cells from 1 m to 7,000 km
  and steps from a second to a year. The same cells were reached, with counts and weights that fit.
- On those and 1,000 more, the printed map and history and search.svg's cells, outlines and load
  lines agreed with the CSV files, the sea and the printed boxes. I had no viewer either, so I
  checked the picture by its coordinates.
- 10,000 small runs under the worst faults: up to 80% loss, every message late or repeated, 1,000
  crashes, crashes in the first and last steps, and a save at every step or only at the release. All
  finished, and printed just what a run with no faults does.
- A million particles with 90% loss or every message late, a million winds, a grid a million cells
  tall, and 2,000 searches of a million particles. Each took under a minute.
- Odd JSON (points, exponents, NaN, a byte order mark, deep nesting, control characters in a key), odd
  paths, the largest seeds, how even the cuts are on up to 101 nodes, and the released build.

### Bugs

**1. A large cloud takes minutes after all of it has beached.** This follows a million particles for
60 days, and every one beaches in step 1:

    echo '{"cell_m": 2000, "step_s": 1200, "turbulence": 0, "currents": [[[100, 0], null]],
      "last_seen": {"east_m": 1000, "north_m": 1000, "radius_m": 0}}' > tmp/shore.json
    tmp/main tmp/shore.json --particles 1000000 --steps 4320

It should take a second or two, since nothing moves after step 1, and NOTES.md says that beached and
out-of-area particles take no work. It takes 0.7 s with `--steps 1`, and all 4,320 steps take 0.1 s
with 100 particles. It took 158 s, and 140 s in the released build. The fates that it prints are right.

On examples/strait.json, none of a million particles is afloat from step 641 on. Yet `--steps 4320`
takes 154 s, where `--steps 900` takes 43 s. This machine is slower than the last review's: 144 steps
take 22 s here, and took 8 s there.

### For the owner to decide

Each of these follows from a rule in README.md or NOTES.md, or looks deliberate. They could hurt.

- **Shorter steps shrink the cloud, and change the advice.** An eddy is drawn afresh in each step, so
  the same `turbulence` spreads less with a smaller `step_s`, and nothing says so. Over the example's
  48 hours, `--box 10x6` gives 45.4% beached and a box at west 48000 with 30.9%. With `"step_s": 60`
  and `--steps 2880`, it gives 23.8% beached and a box 28 km to the east, with 56.0%.
- **Land near the sighting catches much of the release.** Take an islet 1 km wide and 2 km tall, with
  a sighting 500 m to its west and a radius of 5 km. It covers 2.5% of that circle, but at
  `--steps 0` it's proposed with 34.2%, and the water behind it has no chance at all.
- **A later search's "chance of success" isn't comparable with a box's figure.** It's over all the
  weight released, and a box's is over what's left. After a search of the whole example at hour 0
  with 80% detection, a second with 100% can't miss, yet it prints "20.0% chance of success".
- **The keys' "likeliest cell" leaves out the shore.** On the example with `--box 1x1`, both keys say
  "the likeliest cell's 0.8%", while Box 1 is a beach with 14.1%. It's drawn like a beach with one
  particle, and search.svg's key doesn't say "afloat".
- **A long step skips a wind, with no warning.** On the example with `"step_s": 86400` and
  `--steps 2`, the fates are the same with or without the wind of the last 12 hours.
- **Two runs at once into one `--out` folder can leave files from both.** That happened in 32 of 100
  tries with two seeds, and every run exited with 0.
- **`--help` allows sizes that can't be run.** `--nodes 1000000000` stops at once, out of memory, with
  exit code 102, which README.md doesn't list. I stopped `--particles 10000000` at 5 GB.
