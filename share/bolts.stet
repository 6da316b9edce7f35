// A number of bolts, and how it's worded.

pub type BoltCount = Int where 0 <= it <= 99, "Enter a number of bolts from 0 to 99."

pub fn bolts_text(count: Int) -> Text { count.with_noun("bolt", "bolts") }

pub fn loose_bolts_text(count: Int) -> Text { count.with_noun("loose bolt", "loose bolts") }
