// The practice engine's plate. The page goes by it to tell if the yard has one already.
pub const practice_plate = "PRACTICE"
