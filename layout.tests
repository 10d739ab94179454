import ./placement { place_outputs }

test "each group is laid out by its own fit" {
  groups = [Group { keys: [], places: [0, 3] }, Group { keys: [], places: [1, 4] }]
  fits = [
    Fit { count: 2, sharing: :by_leads(place_outputs([1, 1], 2)) },
    Fit { count: 1, sharing: :by_policy(:last) },
  ]

  expect lay_out(5, groups, fits) == [
    :made(place: 1, group: 1, output: 0),
    :kept(place: 2),
    :made(place: 3, group: 0, output: 0),
    :made(place: 3, group: 0, output: 1),
  ]
}
