// People's accounts. Nobody signs up: the first admin comes from the server's settings, and adds
// the engineers.
import error
import json { Json }
import server/account
import server/http { Anyone, Created, NoLimit, Reply, Request, Response, SignedIn, Staff }
import server/members
import server/verbs { Verbs }
import ./state { admin_role, database }

pub fn add_routes(edit router: http.Router<Text>) {
  router.write("POST /logout", log_out)
  router.read("GET /engineers", list_engineers)
  router.write("DELETE /engineers/:id", remove_engineer)

  // These hash a password, so they get a longer time limit.
  router.with(members.slow, group => {
    group.write("POST /login", log_in)
    group.write("PUT /password", change_password)
    group.write("POST /engineers", add_engineer)
  })
}

// server/members limits wrong passwords itself.
fn log_in(_: Anyone<NoLimit>, request: Request) -> Response {
  members.log_in_by_name(request, database)
}

fn log_out(caller: SignedIn<Text>, request: Request) -> Response {
  members.log_out(request, caller, database)
}

data PasswordChange is Json { password: account.Password, new_password: account.Password }

// This ends the caller's sessions, and the reply has a new token.
fn change_password(caller: SignedIn<Text>, request: Request, sent: PasswordChange) -> Response {
  members.new_password(request, caller, sent.password, sent.new_password, database, (_, member) => {
    member.to_response()
  })
}

data Engineer is Json { id: Text, name: Text }
data Engineers is Json { engineers: List<Engineer> }

fn list_engineers(_: Staff<Text>) -> Engineers {
  engineers = database.members().list().items.filter(member => member.role < admin_role)
  Engineers { engineers: engineers.map(member => Engineer { id: member.id, name: member.name }) }
}

data NewEngineer is Json { name: Text, password: Text }

fn add_engineer(admin: Staff<Text>, request: Request, new: NewEngineer) -> Response {
  hash = members.hash_password(new.password, database)
  database.write(request, admin, (_, tx) => {
    member = members.add_account(edit tx, new.name, hash, database)
    Created(Engineer { id: member.id, name: member.name }).respond()
  })
}

fn remove_engineer(admin: Staff<Text>, request: Request, id: Str) -> Response {
  database.write(request, admin, (_, tx) => {
    _ = error.found(tx.members.get(id))
    members.remove_account(edit tx, id, members.as_staff(admin), database)
    http.empty(204)
  })
}
