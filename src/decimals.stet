// The options' numbers are kept exactly as they were typed, and not as floats.

pub type Tenths = Decimal(1)
pub type Hundredths = Decimal(2)

// A length in meters, whose units are millimeters.
pub type Meters = Decimal(3)
