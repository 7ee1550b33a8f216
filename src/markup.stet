// A restaurant's markup, which raises each amount that it takes from the chain.

pub type Percent = Int where 0 <= it <= 100
