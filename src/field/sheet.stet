// One harvest's weights, and the plots that they're attached to.

// Up to ten tonnes, which is far more than a plot yields.
pub type Grams = Int where 0 <= it <= 10_000_000
