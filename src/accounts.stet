// Signing up, logging in and out, and members' names.
import error
import server/account
import server/http { Anyone, NoLimit, Request, Response, SignedIn }
import server/members { Members }
import server/verbs { Verbs }
import ./join_code
import ./request_limits
import ./state { database }

pub fn add_routes(edit router: http.Router<Text>) {
  router.write("POST /logout", log_out)
  router.with(request_limits.password, group => {
    group.write("POST /join", join)
    group.write("POST /login", log_in)
  })
}

// server/members limits the rate of sign-ups and logins itself. A bad code doesn't reach it, so
// strangers can't use up the team's sign-ups.
fn join(_: Anyone<NoLimit>, request: Request) -> Response {
  join_code.current().check(code_in(request))
  login = members.login_in(request, "name")
  members.sign_up_and_log_in(request, login, database, (_, member) => {
    // Files are shared by name, and an address only names its member once it's been confirmed.
    if member.unconfirmed {
      fail error.bad_request("A name can't be an email address.", code: "bad_name")
    }

    member.to_member().to_response()
  })
}

// Returns none if the code is missing or isn't text, or the body can't be read.
fn code_in(request: Request) -> Text? {
  account.text_if_sent(request, "code") catch _ { none }
}

fn log_in(_: Anyone<NoLimit>, request: Request) -> Response {
  members.log_in_by_name(request, database)
}

fn log_out(caller: SignedIn<Text>, request: Request) -> Response {
  members.log_out(request, caller, database)
}

// Read `accounts` after the row that has this member's id, or a newcomer may not be in them yet.
pub fn name_of(accounts: Members, member: Str) -> Text {
  claim accounts.get(member)?.name == some(result)

  (accounts.get(member) else panic("accounts are never removed")).name
}
