// Finds the layers in a pit that overlap.
import ./depths { Interval }

// The positions of two layers that overlap. The lower one doesn't start above the upper one.
pub data Pair { upper: Size, lower: Size }

// Returns pairs that between them name every layer that overlaps another. It doesn't list every
// pair, since n copies of one layer would make about n * n / 2 of them.
pub fn find(layers: [Interval]) -> List<Pair> {
  // No layer is blamed wrongly.
  claim every pair in result { do_overlap(layers, pair.upper, pair.lower) }
  claim every pair in result { layers[pair.upper].top <= layers[pair.lower].top }

  // No offending layer goes unnamed.
  claim every i in 0..layers.size {
    every j in 0..layers.size {
      if do_overlap(layers, i, j) { is_named(result, i) }
    }
  }

  order = top_down(layers)

  // Going down the pit, a layer overlaps an earlier one just if it overlaps the deepest so far.
  var pairs = List<Pair>(), deepest = order.first() else return []
  for step in 1..order.size {
    invariant any earlier in 0..step { order[earlier] == deepest }
    invariant every earlier in 0..step { layers[order[earlier]].bottom <= layers[deepest].bottom }

    // A layer that hasn't been named is clear of all the others so far.
    invariant every a in 0..step {
      every b in 0..step {
        if do_overlap(layers, order[a], order[b]) { is_named(pairs, order[a]) }
      }
    }

    next = order[step]
    if layers[next].overlaps(layers[deepest]) { pairs.push(Pair { upper: deepest, lower: next }) }
    if layers[next].bottom > layers[deepest].bottom { deepest = next }
  }

  pairs
}

// Returns the layers' positions, in order of their tops.
internal fn top_down(layers: [Interval]) -> List<Size> {
  claim result.size == layers.size and every position in result { position < layers.size }
  claim every position in 0..layers.size { result.has(position) }
  claim every b in 0..result.size {
    every a in 0..b {
      result[a] != result[b] and layers[result[a]].top <= layers[result[b]].top
    }
  }

  var order = List.filled_by(layers.size, position => Size(position))
  order.sort_by_int(position => layers[position].top.units)
  order
}

// Whether i and j are two different layers that have some thickness in common.
pub spec fn do_overlap(layers: [Interval], i: Int, j: Int) -> Bool {
  0 <= i < layers.size
    and 0 <= j < layers.size
    and i != j
    and max(layers[i].top, layers[j].top) < min(layers[i].bottom, layers[j].bottom)
}

pub spec fn is_named(pairs: [Pair], position: Int) -> Bool {
  any pair in pairs { pair.upper == position or pair.lower == position }
}
