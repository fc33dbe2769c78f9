// The quantities that the program works with. They're exact decimals, so that a value which is
// right on a limit is never pushed over it by a rounding error.

pub type Metres = Decimal(3)
pub type Degrees = Decimal(3)

// Metres above the ground instrument. Balloons burst far below the top of this range.
pub type Height = Metres where -100_000 <= it <= 100_000

// Metres along the ground from the instrument, which can be half of the way around the Earth.
pub type Distance = Metres where 0 <= it <= 20_100_000

// Degrees Celsius. The range keeps out kelvins, and fill values such as -99.9 and 999.
pub type Temperature = Degrees where -99 < it < 99

// Far beyond any temperature, even one that negative weights have magnified.
pub const extreme: Degrees = 1_000_000
