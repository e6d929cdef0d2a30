# Reviews

## 2027-01-07, at 042f64b

I found no wrong answer, lost data or panic, and two cases of minutes of work where seconds would do.

### What I tried

- 1,500 random seas with searches and boxes, each on one node and on up to 40 with a rest, crashes
  and lost, late and repeated messages. The maps and chances agreed, the fates added up, and every
  recut and `resting` mark kept its rule. Searches changed no workload. The chances and boxes equal
  those worked out from density.csv, wherever that shows all the weight.
- Files cut short, doubled, with a key twice, in UTF-16, piped in or behind a link. Options at their
  edges. `--out` on a link, on a file and on a folder that's partly blocked, and a full disk for
  standard output. Each either worked or was refused with a reason.
- A million particles, a million steps, 20,000 nodes, 20,000 searches, 4 million cells, 100,000
  crashes and 90% loss. The eddies' spread has the right size and shape.
- I checked that search.svg is well formed, but had nothing to view it with.

### Bugs

**1. A long run on a lossy network takes minutes.** This follows 100 particles for four days, in
steps of a second:

    sed 's/"step_s": 1200/"step_s": 1/' examples/strait.json > tmp/fine.json
    tmp/main tmp/fine.json --particles 100 --steps 345600 --loss 20

It should take a few seconds. It takes 1.6 s with no loss, and the loss only doubles the messages,
from 7.4 to 14.1 million, since each restore goes back at most 10 steps. It took 291 s. The output is
right, but twice the steps take about five times as long:

| `--steps` | No loss | `--loss 20` | Messages with loss |
|-|-|-|-|
| 43200 | 0.3 s | 2.0 s | 1.7 million |
| 86400 | 0.6 s | 9.7 s | 3.5 million |
| 172800 | 1.0 s | 60 s | 6.9 million |
| 345600 | 1.6 s | 291 s | 14.1 million |

On the example itself, `--particles 100 --steps 1000000` takes 3.4 s. With `--loss 10`, I stopped it
after 280 s.

**2. A large cloud on a thousand nodes takes minutes.** This matters less, since few will simulate so
many.

    tmp/main examples/strait.json --particles 1000000 --nodes 2000

It should take well under a minute. That cloud takes 8 s on 6 nodes, and a run with more messages than
this one (`--nodes 20000` with 5,000 particles) takes 18 s. It took 223 s, and 111 s with
`--nodes 1000`. The fates that it prints are right.

### For the owner to decide

README.md or NOTES.md gives each of the first five as a rule. I tried them, and they could hurt.

- **Searches that can miss may still rule out everything.** On the example, five searches of the
  whole grid with `"detection": 95` print "The searches rule out every particle" and propose no box.
  The weights were rounded down to nothing, though the raft is as likely to be in each place as it
  was before.
- **A search of the shoreline misses the rafts on it.** With 2 km cells, `[[[100, 0], null]]` beaches
  every raft at 2,000 m east. A later search from 1,500 to 2,500 m with `"detection": 100` has a 0.0%
  chance, and that shore is proposed again. Beached rafts count as lying at 3,000 m, mid-cell.
- **A strong wind with no turbulence leaves false gaps in the map.** A wind of `[1500, 0]` for 48
  hours, from a sighting with no radius on 1 km cells, leaves most cells inside the cloud empty.
- **Very short steps lose a light wind, with no warning.** A wind of `[24, 0]` for 48 hours carries
  rafts about 1 km with `"step_s": 1200`, and nowhere with `"step_s": 1`.
- **A recut that was put off may never be made,** which is NOTES.md's open question. On the example
  with `--particles 50 --rest 5`, one falls due in the rest before step 60. That step's imbalance is
  46%, so it's dropped. The ticket would make it, and SPEC.md forbids it.
- **Seeds that differ by a multiple of 2^32 give the same run,** as `--seed 1` and
  `--seed 4294967297` do. Nothing says so.
