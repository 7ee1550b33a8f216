// A restaurant's markup, which raises each amount that it takes from the chain.
import ./catalog { Cents }
import ./kiosk

pub type Percent = Int where 0 <= it <= 100

// Rounds to the nearest cent, with a half going up, and stops at the limit on a price.
pub fn raise(cents: Size, percent: Percent) -> Cents {
  claim result == kiosk.raised(cents, percent)

  min(cents + (cents * percent + 50) / 100, 100_000_000)
}

test raise {
  199, 0           => 199
  0, 100           => 0
  44, 10           => 48
  75, 10           => 83
  49, 1            => 49
  50, 1            => 51
  49_999_999, 100  => 99_999_998
  50_000_001, 100  => 100_000_000
  100_000_000, 100 => 100_000_000
}
