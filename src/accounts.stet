// Signing up, and logging in and out.
import error
import settings { Secret }
import sha256
import server/account
import server/http { Anyone, NoLimit, Request, Response, SignedIn }
import server/members
import server/verbs { Verbs }
import ./state { database }

pub fn add_routes(edit router: http.Router<Text>) {
  router.write("POST /logout", log_out)

  // These hash a password, so they get a longer time limit.
  router.with(members.slow, group => {
    group.write("POST /join", join)
    group.write("POST /login", log_in)
  })
}

// Without a `code`, anyone may join.
pub type SignUp { code: Secret? }

const shortest_code = 16

pub fn sign_up_from_settings() -> SignUp {
  // `settings.has` takes an empty setting for a missing one, which would leave sign-up open.
  is_closed = Env.get_hidden("JOIN_CODE") is not none
  code = settings.secret("JOIN_CODE")
  if is_closed and (code?.expose().char_count() else 0) < shortest_code {
    fail settings.invalid("JOIN_CODE", "must have at least {shortest_code} characters")
  }

  SignUp { code }
}

fn SignUp.admits(self, offered: Text?) -> Bool {
  claim result == if @code is some(code) { offered == code.expose() } else { true }

  code = @code else return true
  sha256.constant_time_eq(offered else return false, code.expose())
}

// server/members limits the rate of these two itself.
fn join(_: Anyone<NoLimit>, request: Request) -> Response {
  claim before members.sign_up_by_name(_, _) { SignUp.admits returned true }

  // This comes first, so that a stranger can't learn which names are taken. A code that can't be
  // read is as wrong as any other.
  offered = account.text_if_sent(request, "code") catch _ { none }
  if not settings.Given<SignUp>.get().admits(offered) {
    fail error.forbidden("joining takes the right `code`", code: "not_allowed")
  }

  members.sign_up_by_name(request, database)
}

fn log_in(_: Anyone<NoLimit>, request: Request) -> Response {
  members.log_in_by_name(request, database)
}

fn log_out(caller: SignedIn<Text>, request: Request) -> Response {
  members.log_out(request, caller, database)
}
