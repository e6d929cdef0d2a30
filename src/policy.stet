// How the work is shared. None of it changes the map.
import ./balance { Rest, Threshold }
import ./quantities { Count }

pub data Policy { nodes: Count, threshold: Threshold, rest: Rest = 0, save_every: Count = 10 }
