# Notes

## Open questions about the spec

None.

## Rules that must always hold

1. No particle is lost or counted twice: afloat, beached and out-of-area add up to the number
   released at each completed step.
2. Every particle follows the path that it would on one machine, whatever the node count, so the
   search map is the same.
3. Crashes and lost, late or repeated messages cost only time. They change neither the map nor the
   history of workloads.
4. Territories are recut only when imbalance exceeds the chosen threshold, and a recut never leaves
   the busiest node with more to do.
5. Every spot in the search area belongs to exactly one node's rectangle, and that node holds the
   particles that are afloat there.
6. No particle's straight course crosses land, and none beaches on land that its course doesn't
   meet. One that has beached or left the area stays where it is.
7. In each step, the wind moves a particle by its own share of it, to within 1 cm along each axis,
   however light the wind and whichever way it blows.
8. The weight that the searches took and the weight left add up to the weight released.
9. Each search counts once for each particle in its box, whatever the node count, the crashes or
   the lost messages.
10. Searches and boxes change no particle's path or fate, and no workload.
11. With `--rest N`, there are at least N steps with no recut between one recut and the next.
12. The search map, the chances and the proposed boxes are the same with any rest.
13. No particle is released on land.
14. A beached particle lies in its land cell, within 1 cm on each axis of where its course reached
    it.
15. Only a search with detection 100 can rule a particle out.

## Other rules that a user would notice

- In each step, a particle follows the straight line from where it is to where it's carried. It
  beaches in the first land cell that the line enters, or is out of area if the line leaves the grid
  first. If nothing stops it, it ends exactly where it was carried.
- A spot on a border belongs to the cell to its east or north.
- A line that passes exactly through a corner isn't stopped by a single land cell that it only
  touches there. It never gets between two land cells that meet at that corner: it beaches in the
  one to its east or west.
- A course that ends exactly on a corner goes as far as the cell to the corner's north-east, and
  beaches there if that's land. Only one that comes from the south-west has to get between two cells
  to do so, and two of land stop it as usual.
- A beached particle lies at the exact point where its course first reached its land cell, rounded
  down to whole cm. If that's on the cell's east or north border, it's moved 1 cm inside, along each
  axis that needs it. The same goes for a corner.
- Imbalance is how far the busiest node is above an even share of the particles that are afloat, in
  percent. Beached and out-of-area particles take no work, so they don't count.
- A recut is skipped if it wouldn't lighten the busiest node, as with 3 particles on 4 nodes.
- A recut that was put off by a rest is dropped if the loads no longer call for it. The first step
  after the rest goes by its own loads, like any other.
- A recut that's skipped or dropped begins no rest, so the next may come in any later step.
- A cut halves the nodes again and again, each time by the line that shares the particles best.
  Particles on one spot can't be parted, and lines are chosen one at a time, so a cloud that's
  piled on a few spots may be left uneven.
- A lost message is first sent again, and the nodes restore a saved step only if that keeps failing.
- Step 0 is the release. Nodes start with even shares of the area, and its `passed` counts the
  particles that were made on one node for another.
- A particle draws its leeway and then its spots from one run of random numbers, so land changes no
  leeway or eddy. Only spots within the radius count toward its 1,000.
- A sighting that's on land or off the grid is refused.
- A grid is refused if its width or height in centimeters wouldn't fit in 63 bits.
- Beached and out-of-area particles stay with the node that moved them last. The map shows a beached
  one in the land cell that it struck.
- In a step, a wind of `[e, n]` moves a particle `(e × d − n × c) × step_s / 1000` cm east and
  `(n × d + e × c) × step_s / 1000` cm north, where its leeway is `d` thousandths along the wind and
  `c` to its left. Each is rounded once, toward zero, and added to what the current and the eddy do.
- It's calm before the first wind, and a step uses the wind that blows as it begins.
- A search is made at the end of the first step that ends at or after its hour, so hour 0 is the
  release. Those of one step go in the list's order, and one after the last step isn't made.
- A search's box includes its west and south edges only. A beached particle is seen however long ago
  it beached, and one that's out of area is never seen.
- A particle with no weight left still drifts, and still counts in the workloads, the summary and
  density.csv's `particles`. Only the map and search.svg show its cell as empty.
- Of boxes that hold the same weight, the northernmost is proposed, and then the westernmost. A box
  is proposed even if it holds nothing, unless no weight is left anywhere.
- A search's figure is the weight that it took, over all that was released. Every other figure is
  over all the weight left, including what's out of area, and a box's leaves out the cells of
  earlier boxes. Each is rounded by itself to a tenth, halves up, so they needn't add up to 100%.
- search.svg's ninths round up, and the darkest shade is the most. Its key gives each scale's
  heaviest cell as a share of the weight left, or as a count if there are no searches or boxes. A
  scale with nothing on it says `0` or `0.0%`. The printed map's key is about water only.
- search.svg cuts a search's outline off at the grid's edge, and leaves out one that's wholly off
  the grid.
- Step 0 and every `--save-every`th step are saved, on simulated disks, which never fail.
- Node 0 always leads. While it's down the others wait, and a crashed node is back within a
  simulated second. A crash of a node that's already down does nothing, and isn't counted.
- The leader repeats an order every 100 ms. It restores the last save if a node says that it has
  crashed, which one does whenever it's sent an order or asked for its leavers, or after about half
  a second of waiting. That wait doubles each time that it runs out, and halves at each save. It
  gives up if one round takes a simulated hour, as with `--loss 95`.
- A crash or a restore costs the steps since the last save, and nothing for those before it. So on a
  lossy network too, twice the steps take about twice as long.
- What a node sends to itself is never lost, and isn't counted as a message.
- `--out` replaces its three files one at a time, each of them whole, whatever they held before.
- search.svg needn't show cells that are far smaller than a pixel.
