// The quantities that a farm is measured in. All are exact, so no forage is lost to rounding.

pub type Kg = Decimal(3)

// A number of animals.
pub type Head = Int where it >= 1, "must be at least 1"

// What one animal eats in a day.
pub type Appetite = Kg where it > 0, "must be more than 0"

pub type Name = Text where not it.is_blank(), "can't be blank"
