// What's known about one of a car's trays, apart from the pieces that are recorded in it.

// It's empty if nobody has said.
pub type TrayPlace = Text where it.char_count() <= 40, "Say where, in up to 40 characters."

pub data TrayRecord { place: TrayPlace = "" }
