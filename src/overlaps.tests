import ./depths { Depth }

fn layers(bounds: [(Depth, Depth)]) -> List<Interval> {
  bounds.map(((top, bottom)) => Interval { top, bottom })
}

test "layers may touch, leave gaps and come in any order" {
  expect find([]).is_empty()
  expect find(layers([(10, 30), (45, 50), (0, 10)])).is_empty()
}

test "the smallest overlap is found" {
  expect find(layers([(9.999999, 30), (0, 10)])) == [Pair { upper: 1, lower: 0 }]
}

test "a thick layer is paired with each layer inside it" {
  expect find(layers([(0, 100), (10, 20), (30, 40), (100, 120)]))
    == [Pair { upper: 0, lower: 1 }, Pair { upper: 0, lower: 2 }]
}

test "copies of a layer make one pair each" {
  expect find(List.filled(1000, Interval { top: 0, bottom: 5 })).size == 999
}

// With so few depths, generated layers often touch, nest and tie.
data SmallLayer { top: Small, thickness: Small }
type Small = Int where 1 <= it <= 12

test "the layers that are named are those that share a unit of depth" (small: List<SmallLayer>) {
  pairs = find(small.map(layer => {
    Interval { top: Depth(layer.top), bottom: Depth(layer.top + layer.thickness) }
  }))

  for position, layer in small {
    var is_offending = false
    for unit in layer.top..layer.top + layer.thickness {
      if small.count(other => other.top <= unit < other.top + other.thickness) > 1 {
        is_offending = true
      }
    }

    expect pairs.any(pair => pair.upper == position or pair.lower == position) == is_offending
  }
}
