// The routes that create, list and delete files.
import json { Json }
import server/http { Created, Reply, Request, Response, SignedIn }
import server/members { Members }
import server/verbs { Verbs }
import ./access
import ./accounts { name_of }
import ./contents { Summary }
import ./quota
import ./state { database, File, FileName, Role, State }

pub fn add_routes(edit router: http.Router<Text>) {
  router.write("POST /files", create)
  router.read("GET /files", list)
  router.read("GET /files/:id", show)
  router.write("DELETE /files/:id", delete)
  router.read("GET /usage", show_usage)
}

pub data FileView is Json {
  id: Text,
  name: Text,
  owner: Text,
  role: Role,
  revision: Int,
  length: Int,
  occupied: Int,
  kept: Int,
}

// A file as one of its members finds it.
pub data Entry { id: Text, file: File, role: Role }

pub fn entry(state: State, member: Str, id: Str) -> Entry {
  claim succeeds == (state.roles.row((member, id)) is not none)
  claim if succeeds { result.id == id and state.files.row(id) == some(result.file) }

  Entry { id, file: access.file(state, member, id, :see), role: access.role(state, member, id) }
}

pub fn Entry.view(self, accounts: Members) -> FileView {
  claim accounts.get(@file.owner)?.name == some(result.owner)

  Summary { revision, length, occupied, kept, .. } = @file.summary
  FileView {
    id: @id,
    name: @file.name,
    owner: name_of(accounts, @file.owner),
    role: @role,
    revision,
    length,
    occupied,
    kept,
  }
}

data NewFile is Json { name: FileName }

fn create(caller: SignedIn<Text>, request: Request, new: NewFile) -> Response {
  database.write(request, caller, (state, tx) => {
    id = tx.new_id()
    state.create(id, tx.user_id, new.name)
    Created(entry(state, tx.user_id, id).view(tx.members)).respond()
  })
}

type PageSize = Int where 1 <= it <= 1_000
data Wanted is http.Query { from: Text = "", limit: PageSize = 100 }

data FileList { files: List<FileView>, next: Text? }
FileList is Json { writes_null = true }

fn list(caller: SignedIn<Text>, request: Request, wanted: Wanted) -> FileList {
  page = database.read(request, state => {
    rows = state.roles.all().under(caller.id)
    rows.page(wanted.from, wanted.limit, ((_, id), _) => entry(state, caller.id, id))
  })

  accounts = database.members()
  FileList { files: page.items.map(it => it.view(accounts)), next: page.next }
}

fn show(caller: SignedIn<Text>, request: Request, id: Str) -> FileView {
  found = database.read(request, state => entry(state, caller.id, id))
  found.view(database.members())
}

fn delete(caller: SignedIn<Text>, request: Request, id: Str) -> Response {
  database.write(request, caller, (state, tx) => {
    _ = access.file(state, tx.user_id, id, :manage)
    state.delete(id, tx.now)
    tx.allow_when_full()
    http.empty(204)
  })
}

data Usage is Json { used: Int, quota: Int }

fn show_usage(caller: SignedIn<Text>, request: Request) -> Usage {
  Usage {
    used: database.read(request, state => state.used_by(caller.id)),
    quota: quota.current().bytes,
  }
}
