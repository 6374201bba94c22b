// The city's staff, and how they sign in. Nobody can sign up by themselves.
import server/http { Anyone, NoLimit, Request, Response }
import server/members
import server/verbs { Verbs }
import ./state { database }

// Each role may also do what those of a lower rank may.
pub table Role | rank: Int {
  keeper       | 0
  engineer     | 1
  admin        | 2
}

pub type Keeper = http.SignedIn<Text>
pub type Engineer = verbs.HasRole<Text, 1>

pub fn add_routes(edit router: http.Router<Text>) {
  router.write("POST /logout", log_out)

  // These hash a password, so they get a longer time limit.
  router.with(members.slow, group => { group.write("POST /login", log_in) })
}

// server/members limits this itself.
fn log_in(_: Anyone<NoLimit>, request: Request) -> Response {
  members.log_in_by_name(request, database)
}

fn log_out(caller: Keeper, request: Request) -> Response {
  members.log_out(request, caller, database)
}
