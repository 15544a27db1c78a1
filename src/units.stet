// The quantities that a farm is measured in. All are exact, so no forage is lost to rounding.

pub type Kg = Decimal(3)

// A number of animals.
pub type Head = Int where it >= 1, "must be at least 1"

// What one animal eats in a day.
pub type Appetite = Kg where it > 0, "must be more than 0"

pub type Name = Text where not it.is_blank(), "can't be blank"

pub type Hectares = Decimal(2)
pub type Area = Hectares where it > 0, "must be more than 0"

// With one decimal place here and two in an area, their product is a whole number of grams.
pub type KgPerHectare = Decimal(1)
pub type Cover = KgPerHectare where it >= 0, "can't be negative"

pub type RestDays = Int where it >= 0, "can't be negative"

pub type StayDays = Int where it >= 1, "must be at least 1"
pub type Percent = Int where it >= 0, "can't be negative"

// A plan's first day is 0, and the days before it are negative.
pub type Day = Int

// Returns none if it's too much to count.
pub fn times(amount: Kg, count: Int) -> Kg? { Kg.units(try amount.units.checked_mul(count)) }
