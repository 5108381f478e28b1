// Lengths as they're typed, cut and printed.

// Every sixteenth of an inch is exact in four places.
pub type Millimeters = Decimal(4)
pub type Length = Millimeters where 0 < it <= 1000, "has to be more than 0 and at most 1000 mm"

pub fn in_millimeters(length: Millimeters) -> Text { "{length.text().without_trailing_zeros()} mm" }
