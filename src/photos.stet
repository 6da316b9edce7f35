// A photo of each piece as it sat, for whoever puts it back weeks later.
import calls
import server/backend { After, Request, Tx, User }
import server/backend_uploads { SavedFile }
import server/http
import ./access
import ./state { database, Photo, State }

// A phone's camera makes files of up to about this size.
type Picture = calls.Upload<12_000_000>

data NewPhoto { car_id: Text, number: Int, replaces: Text?, picture: Picture }

NewPhoto is backend_uploads.Change {
  fn save(self, _user: User, edit db: State, edit tx: Tx, file: SavedFile) {
    name = access.car_to_change(db, @car_id).teardown.name_of(@number)
    if not file.is_picture() { fail calls.invalid("That file isn't a photo.") }
    if db.photos.get((@car_id, @number))?.id != @replaces {
      fail calls.invalid("Another photo of {name} arrived first. Send yours again to replace it.")
    }

    db.photos.put((@car_id, @number), Photo { id: tx.new_id(), file })
    db.add_to_history(edit tx, @car_id, "photographed {name}", @number)
  }
}

// `replaces` is the id of the photo that the sender saw, if the piece had one. That photo is
// erased.
export mutation set(
  _user: User,
  car_id: Text,
  number: Int,
  replaces: Text?,
  picture: Picture,
) -> After<NewPhoto, ()> {
  run in background

  After(NewPhoto { car_id, number, replaces, picture })
}

pub fn send(
  caller: http.SignedIn<Text>,
  edit out: http.Stream,
  request: Request,
  car_id: Str,
  number: Int,
) {
  folder = database.upload_folder()
  backend_uploads.send(request, caller, database.state(), folder, edit out, (db, user) => {
    access.photo(db, user, car_id, number)?.file else fail calls.not_found()
  })
}
