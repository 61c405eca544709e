// The routes for the project's members and their sessions.
import json
import server/http { Anyone, NoLimit, Request }
import server/members
import server/verbs { Verbs }
import ./access { accounts }

pub fn add_routes(edit router: http.Router<Text>) {
  router.with(members.slow, group => group.write("POST /login", log_in))
}

// The library slows down whoever guesses at a password.
fn log_in(_: Anyone<NoLimit>, request: Request) -> http.Response {
  members.log_in(request, members.login_in(request, "name"), accounts, (_, member) => {
    http.json(200, json.object().put("id", member.id).finish())
  })
}
