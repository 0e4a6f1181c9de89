// The exact numbers that contracts and prices are written in.

pub type Euros = Decimal(2)
pub type Price = Euros where it >= 0

pub type Percent = Decimal(4)

// A part of a whole.
pub type Portion = Percent where 0 <= it <= 100

// How far an index or a price has moved. Nothing can fall by more than all of it.
pub type Change = Percent where it >= -100

pub const hundred_percent: Percent = 100
