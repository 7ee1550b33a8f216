import ./orders { Link, Screen }

// Screen 3 leads to screen 0 by way of 2 and 1, and also straight there.
fn ladder() -> Graph {
  targets: List<List<Size>> = [[], [0], [1], [2, 0]]
  screens =
    targets.map(row => Screen { min: 0, max: 1, links: row.map(to => Link { to, cents: 0 }) })
  Graph { screens }
}

test "a path is the shortest one" {
  expect path_to(explore(ladder(), [true; 4], [3]), 0) == [3, 0]
  expect path_to(explore(ladder(), [true; 4], [3]), 1) == [3, 2, 1]
  expect path_to(explore(ladder(), [true; 4], [3, 2]), 1) == [2, 1]
}

test "nothing is reached through a screen that isn't offered" {
  arrivals = explore(ladder(), [true, true, false, true], [2, 3])
  expect arrivals.map(arrival => arrival is not none) == [true, false, false, true]
}
