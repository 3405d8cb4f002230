// The quantities that the engineer enters. All are exact. Their ranges are far wider than any
// street needs, and keep the arithmetic from overflowing.

// Metres, to the millimetre. The design works in whole millimetres, which are its `units`.
pub type Metres = Decimal(3)

// A height above the survey's datum.
pub type Level = Metres where -10_000 <= it <= 10_000

// A thickness of soil.
pub type Gap = Metres where 0 <= it <= 100

pub type LitresPerSecond = Decimal(1)
pub type Flow = LitresPerSecond where 0 <= it <= 10_000_000

pub type Percent = Decimal(3)
pub type Slope = Percent where 0 < it <= 100

// In millimetres.
pub type Diameter = Int where 1 <= it <= 20_000

pub fn metres(millimetres: Int) -> Metres { Metres.units(millimetres) }
