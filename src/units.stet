// The quantities that describe a floor, with their ranges. Lengths are in millimeters.
//
// The ranges here and in stock.stet are far beyond any timber floor's. They catch a number in the
// wrong unit, and keep the exact arithmetic of the beam formulas from overflowing.

pub type Span = Int where 1 <= it <= 30_000
pub type Width = Int where 1 <= it <= 100_000
pub type Bearing = Int where 0 <= it <= 1000
pub type Spacing = Int where 1 <= it <= 5000
pub type Depth = Int where 1 <= it <= 2000
pub type SagRatio = Int where 1 <= it <= 10_000

pub type Tenths = Decimal(1)
pub type Hundredths = Decimal(2)
pub type Thousandths = Decimal(3)

pub type Pressure = Thousandths where 0 <= it <= 100  // In kPa, so its units are pascals.
pub type SafetyFactor = Hundredths where 1 <= it <= 10
pub type Frequency = Tenths where 0 <= it <= 100
pub type Sag = Hundredths where 0 < it <= 1000

pub type Newtons = Int where 1 <= it <= 100_000
pub type Across = Int where 0 <= it <= 100_000  // From the first wall.
pub type Along = Int where 0 <= it <= 30_000    // From the first support's face.
