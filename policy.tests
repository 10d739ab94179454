// How many items each place gets.
fn shares(policy: Policy, place_count: Size, output_count: Size) -> List<Int> {
  List.filled_by(place_count, rank => {
    outputs_before(policy, place_count, output_count, rank + 1)
      - outputs_before(policy, place_count, output_count, rank)
  })
}

test shares {
  :refuse, 3, 3 => [1, 1, 1]
  :first, 4, 2  => [0, 0, 1, 1]
  :first, 3, 5  => [3, 1, 1]
  :last, 4, 2   => [1, 1, 0, 0]
  :last, 3, 5   => [1, 1, 3]
  :evenly, 4, 2 => [1, 0, 1, 0]
  :evenly, 3, 6 => [2, 2, 2]
  :evenly, 4, 6 => [2, 1, 2, 1]
  :evenly, 2, 0 => [0, 0]
  :evenly, 1, 4 => [4]
}

test "an even share of a huge group doesn't overflow" {
  expect outputs_before(:evenly, 1 << 50, 1 << 51, 1 << 49) == 1 << 50
}
