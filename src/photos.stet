// A painting's photo, by which a member or a contact can tell it from the others on a wall.
import calls
import server/backend { After, Request, Tx, User }
import server/backend_uploads { SavedFile }
import server/http
import server/private_rows { Private }
import ./access
import ./painting { Photo }
import ./state { database, State }

export mutation set(_user: User, id: Text, photo: calls.Upload<3_000_000>) -> After<NewPhoto, ()> {
  run in background

  After(NewPhoto { painting_id: id, photo })
}

data NewPhoto { painting_id: Text, photo: calls.Upload<3_000_000> }

NewPhoto is backend_uploads.Change {
  fn save(self, user: User, edit db: State, edit _tx: Tx, file: SavedFile) {
    var painting = access.own_painting(db, user, @painting_id)
    if not file.is_picture() { fail calls.invalid("That file isn't a picture.") }

    painting.photo = Photo { file, version: (painting.photo?.version else 0) + 1 }
    db.paintings.put(@painting_id, Private(user.id, painting))
  }
}

pub fn send(caller: http.SignedIn<Text>, edit out: http.Stream, request: Request, id: Str) {
  folder = database.upload_folder()
  backend_uploads.send(request, caller, database.state(), folder, edit out, (db, user) => {
    access.photo(db, user, id)?.file else fail calls.not_found()
  })
}
