// The routes that take, list, restore and delete a file's snapshots.
import json { Json }
import server/http { Created, Reply, Request, Response, SignedIn }
import server/members { Members }
import server/verbs { Verbs }
import ./access
import ./accounts { name_of }
import ./batch { Revision }
import ./changing
import ./contents { Snapshot, Version }
import ./quota
import ./refusals
import ./request_limits
import ./state { database, State }

pub fn add_routes(edit router: http.Router<Text>) {
  router.write("POST /files/:id/snapshots", create)
  router.read("GET /files/:id/snapshots", list)
  router.with(request_limits.whole_file, group => {
    group.write("POST /files/:id/snapshots/:name/restore", restore)
    group.write("DELETE /files/:id/snapshots/:name", delete)
  })
}

fn is_name(text: Str) -> Bool {
  1 <= text.size <= 64
    and (text[0].is_letter() or text[0].is_digit())
    and text.bytes.all(it => it.is_letter() or it.is_digit() or it is '.' | '-' | '_')
}

type Name = Text
  where is_name(it),
    "must be 1 to 64 ASCII letters, digits, dots, hyphens or underscores, and begin with a letter or digit"

data NewSnapshot is Json { name: Name }
data SnapshotView is Json { name: Text, revision: Int, length: Int, occupied: Int, by: Text }

fn view(snapshot: Snapshot, accounts: Members) -> SnapshotView {
  Version { revision, length, occupied, .. } = snapshot.version
  SnapshotView {
    name: snapshot.name,
    revision,
    length,
    occupied,
    by: name_of(accounts, snapshot.by),
  }
}

fn create(caller: SignedIn<Text>, request: Request, id: Str, new: NewSnapshot) -> Response {
  allowed = quota.current()
  database.write(request, caller, (state, tx) => {
    snapshot = changing.change(edit state, tx, id, allowed, (contents, summary) => {
      contents.take_snapshot(id, edit summary, new.name, by: tx.user_id) catch why {
        fail refusals.not_taken(why)
      }
    })

    Created(view(snapshot, tx.members)).respond()
  })
}

data SnapshotList is Json { snapshots: List<SnapshotView> }

fn list(caller: SignedIn<Text>, request: Request, id: Str) -> SnapshotList {
  found = database.read(request, state => snapshots_for(state, caller.id, id))
  accounts = database.members()
  SnapshotList { snapshots: found.map(it => view(it, accounts)) }
}

pub fn snapshots_for(state: State, member: Str, id: Str) -> List<Snapshot> {
  claim succeeds == (state.roles.row((member, id)) is not none)
  claim if succeeds { result == state.contents.listed(id) }

  _ = access.file(state, member, id, :see)
  state.contents.snapshots_of(id)
}

data Restore is Json { base: Revision }

fn restore(
  caller: SignedIn<Text>,
  request: Request,
  id: Str,
  name: Str,
  wanted: Restore,
) -> Response {
  allowed = quota.current()
  database.write(request, caller, (state, tx) => {
    version = access.snapshot(state, tx.user_id, id, name, :change).version
    changing.revise(
      edit state,
      edit tx,
      id,
      allowed,
      make: (contents, summary) => contents.restore(id, edit summary, version, wanted.base),
      makes_room: (before, after) => after.used() < before.used(),
    )
  })
}

fn delete(caller: SignedIn<Text>, request: Request, id: Str, name: Str) -> Response {
  allowed = quota.current()
  database.write(request, caller, (state, tx) => {
    number = access.snapshot_to_delete(state, tx.user_id, id, name).version.number
    changing.change(edit state, tx, id, allowed, (contents, summary) => {
      contents.delete_snapshot(id, edit summary, number)
    })

    tx.allow_when_full()
    http.empty(204)
  })
}
