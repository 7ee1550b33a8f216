import ./orders { Link }

// Screen 2 is an item for 500 with an optional choice, 1. That needs screen 0, which costs 30.
fn optional_topping(required_start_cents: Size, presets: List<Preset>) -> Layout {
  screens: List<Screen> = [
    Screen { min: 0, max: 0, links: [] },
    Screen { min: 1, max: 1, links: [Link { to: 0, cents: 30 }] },
    Screen { min: 0, max: 1, links: [Link { to: 1, cents: 0 }] },
  ]
  listing = Listing { at: 2, price_cents: 500, required_start_cents }
  Layout { graph: Graph { screens }, listings: [listing], presets }
}

test "a dead end counts even if it's optional, but not if it can't be reached" {
  layout = optional_topping(500, [])
  expect examine(layout, [true, true, true]).count() == 0
  expect examine(layout, [false, true, true]).dead_ends == [1]
  expect examine(layout, [false, true, false]).count() == 0
}

test "an advertised price can't be off by a cent, either way" {
  expect examine(optional_topping(each(499, 501), []), [true; 3]).wrong_prices.size == 1
}

test "a default has to be one of its group's options" {
  expect examine(optional_topping(500, [Preset { at: 1, picks: [0] }]), [true; 3]).count() == 0
  layout = optional_topping(500, [Preset { at: 1, picks: [none] }])
  expect examine(layout, [true; 3]).invalid_defaults.size == 1
}
