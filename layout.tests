import ./placement { place_outputs }

test "each group is laid out by its own placement" {
  groups = [Group { keys: [], places: [0, 3] }, Group { keys: [], places: [1, 4] }]
  expect lay_out_by_leads(5, groups, [place_outputs([1, 1], 2), place_outputs([0], 2)]) == [
    :made(place: 1, group: 1, output: 0),
    :kept(place: 2),
    :made(place: 3, group: 0, output: 0),
    :made(place: 3, group: 0, output: 1),
  ]
}
