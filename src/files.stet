// The routes that create, list and delete files.
import json { Json }
import server/http { Created, Reply, Request, Response, SignedIn }
import server/verbs { Verbs }
import ./state { database, File, FileName }

pub fn add_routes(edit router: http.Router<Text>) { router.write("POST /files", create) }

data FileView is Json { id: Text, name: Text }

data NewFile is Json { name: FileName }

fn create(caller: SignedIn<Text>, request: Request, new: NewFile) -> Response {
  database.write(request, caller, (state, tx) => {
    id = tx.new_id()
    state.files.insert(id, File { owner: tx.user_id, name: new.name })
    Created(FileView { id, name: new.name }).respond()
  })
}
