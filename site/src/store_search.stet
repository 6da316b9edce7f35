// Narrows the store's list. The page has the whole list, so typing asks the server nothing.
import ../../share/spelling { name_key, plate_key }
import ../../src/storeroom { Shelf, StoredTray }

// What was typed, in the two ways that it's compared.
pub type Search { as_name: Text, as_plate: Text }

pub fn Search.new(typed: Str) -> Search {
  Search { as_name: name_key(typed), as_plate: plate_key(typed) }
}

pub fn Search.is_blank(self) -> Bool { @as_name.is_empty() }

pub fn narrow(shelves: [Shelf], search: Search, only_due: Bool) -> List<Shelf> {
  var narrowed = List<Shelf>()
  for shelf in shelves {
    trays = shelf.trays.filter(stored => (stored.is_due or not only_due) and search.finds(stored))
    if not trays.is_empty() { narrowed.push(Shelf { place: shelf.place, trays }) }
  }

  narrowed
}

fn Search.finds(self, stored: StoredTray) -> Bool {
  @is_blank()
    or @is_in_number(stored.plate)
    or @is_in_name(stored.vehicle)
    or (stored.owner is some(owner) and (@is_in_name(owner.name) or @is_in_number(owner.phone)))
    or @is_in_name(stored.tray.place)
    or stored.tray.pieces.any(piece => @is_in_name(piece.name))
}

fn Search.is_in_name(self, name: Str) -> Bool { name_key(name).contains(@as_name) }

fn Search.is_in_number(self, number: Str) -> Bool {
  not @as_plate.is_empty() and plate_key(number).contains(@as_plate)
}
