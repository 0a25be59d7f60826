// The routes with which an owner names a file's readers and writers.
import error
import json { Json }
import server/http { Request, Response, SignedIn }
import server/verbs { Verbs }
import ./access
import ./accounts { name_of }
import ./state { database, Role }

pub fn add_routes(edit router: http.Router<Text>) {
  router.read("GET /files/:id/members", list)
  router.write("PUT /files/:id/members/:name", share)
  router.write("DELETE /files/:id/members/:name", unshare)
}

data MemberView is Json { name: Text, role: Role }
data MemberList is Json { members: List<MemberView> }

fn list(caller: SignedIn<Text>, request: Request, id: Str) -> MemberList {
  roles = database.read(request, state => {
    _ = access.file(state, caller.id, id, :see)
    state.roles.all_with_key(it => it.file, id).to_list()
  })

  accounts = database.members()
  MemberList {
    members: roles.map((((member, _), role)) => MemberView {
      name: name_of(accounts, member),
      role,
    }),
  }
}

table GivenRole | full: Role {
  reader        | :reader
  writer        | :writer
}

data Share is Json { role: GivenRole }

fn share(caller: SignedIn<Text>, request: Request, id: Str, name: Str, wanted: Share) -> Response {
  database.write(request, caller, (state, tx) => {
    file = access.file(state, tx.user_id, id, :manage)
    member = error.found(tx.members.by_name(name)).id
    check_not_owner(member, file.owner)
    state.roles.put((member, id), wanted.role.full)
    http.empty(204)
  })
}

// The owner may remove anyone else, and anyone else may leave.
fn unshare(caller: SignedIn<Text>, request: Request, id: Str, name: Str) -> Response {
  database.write(request, caller, (state, tx) => {
    named = tx.members.by_name(name)?.id
    file = access.file(state, tx.user_id, id, if named == tx.user_id { :see } else { :manage })
    member = error.found(named)
    check_not_owner(member, file.owner)
    state.roles.remove((member, id))
    tx.allow_when_full()
    http.empty(204)
  })
}

fn check_not_owner(member: Str, owner: Str) {
  if member == owner {
    fail error.conflict("The owner's role can't change.", code: "is_owner")
  }
}
