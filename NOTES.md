# Notes

## Open questions about the spec

None.

## Rules that must always hold

The first three are SPEC.md's.

1. No particle is lost or counted twice: afloat, beached and out-of-area add up to the number
   released at each completed step.
2. Every particle has the path and the weight that it would on one machine, where each search counts
   once. So the map, the chances and the boxes are the same with any node count, any rest, any
   crashes and any lost, late or repeated messages. Those faults don't change the workloads either.
3. Territories are recut only when imbalance exceeds the chosen threshold, and never in the
   `--rest N` steps after a recut. A recut never leaves the busiest node with more to do.
4. Every spot in the area belongs to exactly one node's rectangle, and that node holds the particles
   that are afloat there.
5. No particle is released on land, and no particle's straight course crosses land. One that beaches
   lies in a land cell that its course meets, within 1 cm on each axis of where it reached that
   cell. One that has beached or left the area stays where it is.
6. In each step, the wind moves a particle by its own share of it, to within 1 cm along each axis,
   however light the wind and whichever way it blows.
7. Searches and boxes change no particle's path or fate, and no workload.
8. The weight that the searches took and the weight left add up to the weight released.
9. Only a search with detection 100 can rule a particle out.

## Other rules that a user would notice

### The sea and the release

- A sea is refused if its sighting is on land or off the grid, or if its width or height in
  centimeters wouldn't fit in 63 bits.
- A spot on a border belongs to the cell to its east or north. In the same way, a search's box
  includes its west and south edges only.
- A particle draws its leeway before its spots, so land changes no leeway or eddy. Only spots within
  the radius count toward its 1,000.

### Drifting and beaching

- It's calm before the first wind. In a step, a wind of `[e, n]` moves a particle
  `(e × d − n × c) × step_s / 1000` cm east and `(n × d + e × c) × step_s / 1000` cm north, where its
  leeway is `d` thousandths along the wind and `c` to its left. Each is rounded just once.
- A land cell that a course only touches at a corner doesn't stop it, unless it's one of two that
  close the corner, or the course ends on that corner and the cell is to its north-east. Of the
  courses that end on a corner, only one from the south-west has to get between two cells. A
  particle that's stopped at a corner is moved 1 cm inside along each axis that needs it.

### Searches and boxes

- A search at hour 0 is made at the release, and one after the last step isn't made.
- A search sees a beached particle however long ago it beached.
- A particle with no weight left still counts in the summary and in density.csv's `particles`. Only
  the map and search.svg show its cell as empty.
- A box is proposed even if it holds nothing, unless no weight is left anywhere.
- Each percentage of a weight is rounded by itself to a tenth, halves up, so they needn't add up to
  100%.

### Workloads and recuts

- Beached and out-of-area particles don't count as load. They stay with the node that moved them
  last.
- Nodes start with even shares of the area, and step 0's `passed` counts the particles that were
  made on one node for another.
- A cut halves the nodes again and again, each time by the line that shares the particles best.
  Particles on one spot can't be parted, and lines are chosen one at a time, so a cloud that's
  piled on a few spots may be left uneven.

### Faults

- Step 0 and every `--save-every`th step are saved. A crash or a restore costs the steps since the
  last save, and nothing for those before it. So on a lossy network too, twice the steps take about
  twice as long.
- Node 0 always leads. While it's down the others wait, and a crashed node is back within a
  simulated second. A crash of a node that's already down does nothing, and isn't counted.
- The leader repeats an unanswered order every 100 ms. It restores the last save if a node says that
  it has crashed, which one does whenever it's sent an order or asked for its leavers, or after about
  half a second of waiting. That wait doubles each time that it runs out, and halves at each save. It
  gives up if one round takes a simulated hour, as with `--loss 95`.
- What a node sends to itself is never lost, and isn't counted as a message.

### The saved files

- `--out` replaces its three files one at a time, each of them whole, whatever they held before.
- search.svg's ninths round up, and the darkest shade is the most. Its key gives each scale's
  heaviest cell as a share of the weight left, or as a count if there are no searches or boxes. A
  scale with nothing on it says `0` or `0.0%`.
- search.svg cuts a search's outline off at the grid's edge, and leaves out one that's wholly off
  the grid. It needn't show cells that are far smaller than a pixel.
