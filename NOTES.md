# Notes

## Open questions about the spec

- **What is "imbalance"?** Here it's how far the busiest node is above an even share of the
  particles that are afloat, in percent. Beached and out-of-area particles take no work, so they
  don't count.
- **Must a recut follow whenever the threshold is exceeded?** The spec says "only when". Here a
  recut is skipped if it wouldn't lighten the busiest node, as with 3 particles on 4 nodes.
- **Does every lost message restore a saved step?** Here it's first sent again, and the nodes go
  back only if that keeps failing.

## Rules that must always hold

1. No particle is lost or counted twice: afloat, beached and out-of-area add up to the number
   released at each completed step.
2. Every particle follows the path that it would on one machine, whatever the node count, so the
   search map is the same.
3. Crashes and lost, late or repeated messages cost only time. They change neither the map nor the
   history of workloads.
4. Territories are recut only when imbalance exceeds the chosen threshold, and a recut never leaves
   the busiest node with more to do.
5. Every spot in the search area belongs to exactly one node's rectangle, and that node holds the
   particles that are afloat there.
6. No particle drifts across land, and one that has beached or left the area stays where it is.
