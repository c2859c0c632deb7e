// Joining, logging in, logging out and changing a password.
import error
import unicode
import server/account
import server/http { Anyone, NoLimit, Request, Response, SignedIn }
import server/members
import server/verbs { Verbs }
import ./state { database }

pub fn add_routes(edit router: http.Router<Text>) {
  router.write("POST /logout", log_out)

  // These hash a password, so they get a longer time limit.
  router.with(members.slow, group => {
    group.write("POST /join", join)
    group.write("POST /login", log_in)
    group.write("POST /password", change_password)
  })
}

// server/members limits the rate of these two itself.
fn join(_: Anyone<NoLimit>, request: Request) -> Response {
  members.sign_up_by_name(request, database)
}

fn log_in(_: Anyone<NoLimit>, request: Request) -> Response {
  members.log_in_by_name(request, database)
}

fn log_out(caller: SignedIn<Text>, request: Request) -> Response {
  members.log_out(request, caller, database)
}

// The library ends all of the member's sessions, and adds a new one's token to the reply.
fn change_password(caller: SignedIn<Text>, request: Request) -> Response {
  old_password = account.password_in(request, "old_password")
  new_password = account.password_in(request, "new_password")
  check_is_not_name(caller, request)
  members.new_password(
    request,
    caller,
    old_password,
    new_password,
    database,
    (_, member) => member.to_response(),
  )
}

// Joining refuses a password that is the member's name, but `members.new_password` doesn't.
fn check_is_not_name(caller: SignedIn<Text>, request: Request) {
  // The field is known to be there, so this only fails for a NUL, which no name has.
  typed = account.text_in(request, "new_password") catch error.Error { status: 400, .. } { return }
  member = database.members().get(caller.id) else panic("members are never removed")
  error.check(
    spelling(typed) != spelling(member.name),
    "The password can't be your name.",
    code: "bad_password",
  )
}

// Joining also takes the Turkish İ and ı for i, which `name_key` doesn't.
fn spelling(text: Str) -> Text {
  unicode.name_key(unicode.nfc(text).replace("İ", "i").replace("ı", "i"))
}
