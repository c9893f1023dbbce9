// How a place or a length is written, in a mistake or on the sheet.
import ../engine/beam { Mm, Stretch, metres }

// As in "22.5 m".
pub fn distance(x: Mm) -> Text { "{digits_of(x)} m" }

// As in "44 to 62", with no unit, since a list of them has just one.
pub fn range(part: Stretch) -> Text { "{digits_of(part.from)} to {digits_of(part.to)}" }

// Exact, since lengths are whole millimetres. One below zero has a hyphen, since the field for the
// front axle drops a true minus sign from what's pasted into it.
fn digits_of(x: Mm) -> Text { metres(x).without_exponent() }
