// What's missing of a piece, which both the server and the page ask about.
import ./bolts { BoltCount }

// What checks of a piece's tray didn't find: the piece itself, some of its bolts, or both.
pub data Missing { piece: Bool = false, bolts: BoltCount = 0 }

pub fn Missing.is_nothing(self) -> Bool { not @piece and @bolts == 0 }
