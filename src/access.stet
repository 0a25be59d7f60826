// Who may do what. Handlers find a file only through this module.
import error
import ./contents { Snapshot, Version }
import ./state { File, Role, State }

pub type Action = see | change | manage

table may(role: Role, action: Action) -> Bool {
  :owner  | _               => true
  :writer | :see or :change => true
  :reader | :see            => true
  _       | _               => false
}

// A file that isn't shared with the member gets 404, as if it didn't exist.
pub fn role(state: State, member: Str, id: Str) -> Role {
  error.found(state.roles.get((member, id)))
}

pub fn file(state: State, member: Str, id: Str, action: Action) -> File {
  spec held = state.roles.row((member, id))
  claim succeeds == match action {
    :see => held is not none
    :change => held is some(:writer | :owner)
    :manage => held is some(:owner)
  }

  claim if succeeds { state.files.row(id) == some(result) }

  if not may(role(state, member, id), action) { fail error.forbidden(code: "not_allowed") }
  state.files.get(id) else panic("a file's roles are removed with it")
}

pub fn snapshot(state: State, member: Str, id: Str, name: Str, action: Action) -> Snapshot {
  _ = file(state, member, id, action)
  error.found(state.contents.snapshot_named(id, name))
}

// The owner can delete any snapshot, and a writer only their own.
pub fn snapshot_to_delete(state: State, member: Str, id: Str, name: Str) -> Snapshot {
  found = snapshot(state, member, id, name, :change)
  if found.by != member { _ = file(state, member, id, :manage) }
  found
}

// The snapshot that a reader has named, or else the file as it is now.
pub fn version(state: State, member: Str, id: Str, name: Text?) -> Version {
  wanted = name else return file(state, member, id, :see).summary.version()
  snapshot(state, member, id, wanted, :see).version
}
