// Who may do what. Handlers find a file only through this module.
import error
import ./contents { current, Snapshot, Version }
import ./state { File, Role, State }

pub type Action = see | change | manage

table may(role: Role, action: Action) -> Bool {
  :owner  | _               => true
  :writer | :see or :change => true
  :reader | :see            => true
  _       | _               => false
}

// A file that isn't shared with the member gets 404, as if it didn't exist.
pub fn role(state: State, member: Str, id: Str) -> Role {
  error.found(state.roles.get((member, id)))
}

spec fn allows(state: State, member: Str, id: Str, action: Action) -> Bool {
  held = state.roles.row((member, id))
  match action {
    :see => held is not none
    :change => held is some(:writer | :owner)
    :manage => held is some(:owner)
  }
}

pub fn file(state: State, member: Str, id: Str, action: Action) -> File {
  claim succeeds == allows(state, member, id, action)
  claim if succeeds { state.files.row(id) == some(result) }

  if not may(role(state, member, id), action) { fail error.forbidden(code: "not_allowed") }
  state.files.get(id) else panic("a file's roles are removed with it")
}

pub fn snapshot(state: State, member: Str, id: Str, name: Str, action: Action) -> Snapshot {
  claim succeeds == (allows(state, member, id, action) and state.contents.has_name(id, name))
  claim if succeeds {
    state.contents.listed(id).has(result) and result.name == name
  }

  _ = file(state, member, id, action)
  error.found(state.contents.snapshot_named(id, name))
}

// The owner can delete any snapshot, and a writer only their own.
pub fn snapshot_to_delete(state: State, member: Str, id: Str, name: Str) -> Snapshot {
  spec held = state.roles.row((member, id))
  claim if succeeds {
    state.contents.listed(id).has(result) and result.name == name
  }

  claim succeeds
    == (state.contents.listed(id).first_where(it => it.name == name) is some(found)
      and (held is some(:owner) or (held is some(:writer) and found.by == member)))

  found = snapshot(state, member, id, name, :change)
  if found.by != member { _ = file(state, member, id, :manage) }
  found
}

// The file is shared with the member, and has the snapshot that they named, if any.
pub spec fn may_read(state: State, member: Str, id: Str, name: Text?) -> Bool {
  state.roles.row((member, id)) is not none
    and if name is some(wanted) { state.contents.has_name(id, wanted) }
}

// `found` is the snapshot with this name, or with no name, the file as it is now.
pub spec fn is_named(state: State, id: Str, name: Text?, found: Version) -> Bool {
  if name is some(wanted) {
    state.contents.listed(id).first_where(it => it.name == wanted)?.version == some(found)
  } else {
    state.files.row(id) is some(it)
      and found == Version {
        number: current,
        revision: it.summary.revision,
        length: it.summary.length,
        occupied: it.summary.occupied,
      }
  }
}

// The snapshot that a reader has named, or else the file as it is now.
pub fn version(state: State, member: Str, id: Str, name: Text?) -> Version {
  claim succeeds == may_read(state, member, id, name)
  claim if succeeds { is_named(state, id, name, result) }

  wanted = name else return file(state, member, id, :see).summary.version()
  snapshot(state, member, id, wanted, :see).version
}
