// Narrows the store's list. The page has the whole list, so typing asks the server nothing.
import ../../share/spelling { name_key, plate_contains, plate_key }
import ../../src/storeroom { Shelf, StoredTray }

// What was typed, in the two ways that it's compared.
pub type Search { as_name: Text, as_plate: Text }

pub fn Search.new(typed: Str) -> Search {
  Search { as_name: name_key(typed), as_plate: plate_key(typed) }
}

pub fn Search.is_blank(self) -> Bool { @as_name.is_empty() }

pub fn narrow(shelves: [Shelf], search: Search, only_due: Bool) -> List<Shelf> {
  claim trays_on(result)
    == trays_on(shelves).filter(stored => (stored.is_due or not only_due) and search.finds(stored))
  claim if search.is_blank() and not only_due { trays_on(result) == trays_on(shelves) }

  // No tray is listed that the whole store leaves out, or more often than it is there.
  claim every stored: StoredTray {
    trays_on(result).count(it => it == stored) <= trays_on(shelves).count(it => it == stored)
  }

  // Each tray keeps its heading, and no heading is left with none.
  claim every shown in result {
    not shown.trays.is_empty() and any shelf in shelves {
      shelf.place == shown.place and every stored in shown.trays { shelf.trays.has(stored) }
    }
  }

  var narrowed = List<Shelf>()
  for shelf in shelves {
    trays = shelf.trays.filter(stored => (stored.is_due or not only_due) and search.finds(stored))
    if not trays.is_empty() { narrowed.push(Shelf { place: shelf.place, trays }) }
  }

  narrowed
}

spec fn trays_on(shelves: [Shelf]) -> [StoredTray] { shelves.flat_map(shelf => shelf.trays) }

fn Search.finds(self, stored: StoredTray) -> Bool {
  @is_blank()
    or plate_contains(stored.plate, @as_plate)
    or @is_in_name(stored.vehicle)
    or (stored.owner is some(owner)
      and (@is_in_name(owner.name) or plate_contains(owner.phone, @as_plate)))
    or @is_in_name(stored.tray.place)
    or stored.tray.pieces.any(piece => @is_in_name(piece.name))
}

fn Search.is_in_name(self, name: Str) -> Bool { name_key(name).contains(@as_name) }
