// Who may do what. Handlers find a file only through this module.
import error
import ./state { File, State }

// Someone else's file gets 404, as if it didn't exist.
pub fn file(state: State, member: Str, id: Str) -> File {
  found = error.found(state.files.get(id))
  if found.owner != member { fail error.not_found() }
  found
}
