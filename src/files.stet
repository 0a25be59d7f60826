// The routes that create, list and delete files.
import json { Json }
import server/http { Created, Reply, Request, Response, SignedIn }
import server/verbs { Verbs }
import ./access
import ./contents { Summary }
import ./quota
import ./state { database, File, FileName }

pub fn add_routes(edit router: http.Router<Text>) {
  router.write("POST /files", create)
  router.read("GET /files/:id", show)
  router.write("DELETE /files/:id", delete)
  router.read("GET /usage", show_usage)
}

data FileView is Json { id: Text, name: Text, revision: Int, length: Int, occupied: Int }

fn view(id: Str, file: File) -> FileView {
  Summary { revision, length, occupied, .. } = file.summary
  FileView { id, name: file.name, revision, length, occupied }
}

data NewFile is Json { name: FileName }

fn create(caller: SignedIn<Text>, request: Request, new: NewFile) -> Response {
  database.write(request, caller, (state, tx) => {
    id = tx.new_id()
    file = File { owner: tx.user_id, name: new.name }
    state.files.insert(id, file)
    Created(view(id, file)).respond()
  })
}

fn show(caller: SignedIn<Text>, request: Request, id: Str) -> FileView {
  database.read(request, state => view(id, access.file(state, caller.id, id)))
}

fn delete(caller: SignedIn<Text>, request: Request, id: Str) -> Response {
  database.write(request, caller, (state, tx) => {
    _ = access.file(state, tx.user_id, id)
    state.delete(id, tx.now)
    tx.allow_when_full()
    http.empty(204)
  })
}

data Usage is Json { used: Int, quota: Int }

fn show_usage(caller: SignedIn<Text>, request: Request) -> Usage {
  Usage {
    used: database.read(request, state => state.used_by(caller.id)),
    quota: quota.current().bytes,
  }
}
