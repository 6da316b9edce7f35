// What's saved about one of a car's trays, apart from the pieces that are recorded in it.

pub type TrayName = Text
  where not it.is_blank() and it.char_count() <= 12, "Name the tray, in up to 12 characters."

// It's empty if nobody has said.
pub type TrayPlace = Text where it.char_count() <= 40, "Say where, in up to 40 characters."

pub data LastCheck { checker_id: Text, at: Moment }

// `revision` goes up when the tray's pieces change, or what should be found of them does.
pub data TrayRecord { place: TrayPlace = "", last_check: LastCheck? = none, revision: Int = 0 }
