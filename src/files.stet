// The routes that create, list and delete files.
import json { Json }
import server/http { Created, Reply, Request, Response, SignedIn }
import server/verbs { Verbs }
import ./access
import ./contents { Summary }
import ./quota
import ./state { database, FileName, Role, State }

pub fn add_routes(edit router: http.Router<Text>) {
  router.write("POST /files", create)
  router.read("GET /files", list)
  router.read("GET /files/:id", show)
  router.write("DELETE /files/:id", delete)
  router.read("GET /usage", show_usage)
}

pub data FileView is Json {
  id: Text,
  name: Text,
  role: Role,
  revision: Int,
  length: Int,
  occupied: Int,
}

pub fn view(state: State, member: Str, id: Str) -> FileView {
  file = access.file(state, member, id, :see)
  Summary { revision, length, occupied, .. } = file.summary
  FileView { id, name: file.name, role: access.role(state, member, id), revision, length, occupied }
}

data NewFile is Json { name: FileName }

fn create(caller: SignedIn<Text>, request: Request, new: NewFile) -> Response {
  database.write(request, caller, (state, tx) => {
    id = tx.new_id()
    state.create(id, tx.user_id, new.name)
    Created(view(state, tx.user_id, id)).respond()
  })
}

type PageSize = Int where 1 <= it <= 1_000
data Wanted is http.Query { from: Text = "", limit: PageSize = 100 }

data FileList { files: List<FileView>, next: Text? }
FileList is Json { writes_null = true }

fn list(caller: SignedIn<Text>, request: Request, wanted: Wanted) -> FileList {
  database.read(request, state => {
    rows = state.roles.all().under(caller.id)
    page = rows.page(wanted.from, wanted.limit, ((_, id), _) => view(state, caller.id, id))
    FileList { files: page.items, next: page.next }
  })
}

fn show(caller: SignedIn<Text>, request: Request, id: Str) -> FileView {
  database.read(request, state => view(state, caller.id, id))
}

fn delete(caller: SignedIn<Text>, request: Request, id: Str) -> Response {
  database.write(request, caller, (state, tx) => {
    _ = access.file(state, tx.user_id, id, :manage)
    state.delete(id, tx.now)
    tx.allow_when_full()
    http.empty(204)
  })
}

data Usage is Json { used: Int, quota: Int }

fn show_usage(caller: SignedIn<Text>, request: Request) -> Usage {
  Usage {
    used: database.read(request, state => state.used_by(caller.id)),
    quota: quota.current().bytes,
  }
}
