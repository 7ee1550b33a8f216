fn screen(min: Size, links: [(Size, Size)]) -> Screen {
  Screen { min, max: max(min, 1), links: links.map(((to, cents)) => Link { to, cents }) }
}

// Screen 3 takes either screen 2 for nothing, which then needs 0 or 1, or screen 1 for 50.
fn sides() -> Graph {
  Graph {
    screens: [
      screen(0, []),
      screen(0, []),
      screen(1, [(0, 20), (1, 90)]),
      screen(1, [(2, 0), (1, 50)]),
    ],
  }
}

fn prices(offered: [Bool]) -> List<Size?> {
  cheapest_orders(sides(), offered).map(found => found?.cents)
}

test "a free option isn't the cheapest if what it opens costs more" {
  expect prices([true, true, true, true]) == [0, 0, 20, 20]
  expect prices([false, true, true, true]) == [none, 0, 90, 50]
}

test "a screen has no price if it can't be finished" {
  expect prices([false, false, true, true]) == [none, none, none, none]
}
