// How many outputs each place gets.
fn shares(leads: List<Int?>, place_count: Size) -> List<Int> {
  bounds = place_outputs(leads, place_count).bounds
  List.filled_by(place_count, rank => bounds[rank + 1] - bounds[rank])
}

test shares {
  [0, 1, 2], 3             => [1, 1, 1]
  [2, 0, 1], 3             => [1, 1, 1]
  [0, 1, 3], 4             => [1, 1, 0, 1]
  [0, 1, 2, 2, 3], 4       => [1, 1, 2, 1]
  [1, 3, 3, 0], 4          => [1, 2, 0, 1]
  [0, 1, 0, 2, 1], 3       => [1, 2, 2]
  [none, 1, 2, 2, none], 3 => [0, 2, 3]
  [none, 2, 1], 3          => [0, 2, 1]
  [none, none], 3          => [2, 0, 0]
  [], 2                    => [0, 0]
}
