// People's accounts. Nobody signs up: admins come from the server's settings, and add the
// engineers.
import error
import json { Json }
import server/account
import server/http { Anyone, Created, NoLimit, Reply, Request, Response, SignedIn, Staff }
import server/members { Member }
import server/verbs { Verbs }
import ./state { admin_role, database }

pub fn add_routes(edit router: http.Router<Text>) {
  router.write("POST /logout", log_out)
  router.read("GET /engineers", list_engineers)
  router.write("DELETE /engineers/:id", remove_engineer)
  router.read("GET /admins", list_admins)
  router.write("DELETE /admins/:id", remove_admin)

  // These hash a password, so they get a longer time limit.
  router.with(members.slow, group => {
    group.write("POST /login", log_in)
    group.write("PUT /password", change_password)
    group.write("POST /engineers", add_engineer)
  })
}

// server/members limits wrong passwords itself.
fn log_in(_: Anyone<NoLimit>, request: Request) -> Response {
  login = members.login_in(request, "name")
  members.log_in(request, login, database, (_, member) => reply_to(member))
}

// To a client, every admin has the same role, whatever their rank.
fn reply_to(member: Member) -> Response {
  Member { ..member, role: min(member.role, admin_role) }.to_response()
}

fn log_out(caller: SignedIn<Text>, request: Request) -> Response {
  members.log_out(request, caller, database)
}

data PasswordChange is Json { password: account.Password, new_password: account.Password }

// This ends the caller's sessions, and the reply has a new token.
fn change_password(caller: SignedIn<Text>, request: Request, sent: PasswordChange) -> Response {
  members.new_password(request, caller, sent.password, sent.new_password, database, (_, member) => {
    reply_to(member)
  })
}

data Person is Json { id: Text, name: Text }
data Engineers is Json { engineers: List<Person> }

fn list_engineers(_: Staff<Text>) -> Engineers {
  engineers = database.members().list().items.filter(member => member.role < admin_role)
  Engineers { engineers: engineers.map(member => Person { id: member.id, name: member.name }) }
}

data NewEngineer is Json { name: Text, password: Text }

fn add_engineer(admin: Staff<Text>, request: Request, new: NewEngineer) -> Response {
  hash = members.hash_password(new.password, database)
  database.write(request, admin, (_, tx) => {
    member = members.add_account(edit tx, new.name, hash, database)
    Created(Person { id: member.id, name: member.name }).respond()
  })
}

fn remove_engineer(admin: Staff<Text>, request: Request, id: Str) -> Response {
  database.write(request, admin, (_, tx) => {
    if error.found(tx.members.get(id)).role >= admin_role {
      fail error.forbidden(code: "outranked")
    }

    members.remove_account(edit tx, id, members.as_staff(admin), database)
    http.empty(204)
  })
}

data Admins is Json { admins: List<Person> }

fn list_admins(_: Staff<Text>) -> Admins {
  admins = database.members().list().items.filter(member => member.role >= admin_role)
  people = admins.map(member => Person { id: member.id, name: member.name })
  Admins { admins: people.sorted_by(person => person.name[..]) }
}

// `as_staff` fails with 403 unless the caller has a higher role, and so was added later.
fn remove_admin(admin: Staff<Text>, request: Request, id: Str) -> Response {
  database.write(request, admin, (_, tx) => {
    if error.found(tx.members.get(id)).role < admin_role { fail error.not_found() }
    members.remove_account(edit tx, id, members.as_staff(admin), database)
    http.empty(204)
  })
}

// The role to ask for as the server starts. server/members warns unless the name ends up with it,
// so an admin who's already there is asked for at their own.
pub fn role_for_admin(name: Str, current: members.Members) -> Int {
  if current.by_name(name) is some(member) and member.role >= admin_role { return member.role }
  next_admin_role(current.list().items)
}

// Nobody can remove the admin with the highest role, so no role is ever given twice.
fn next_admin_role(current: [Member]) -> Int {
  // A new admin can remove anyone who's there, and none of those can remove them.
  claim result >= admin_role and every member in current { member.role < result }

  var role = admin_role
  for member in current { role = max(role, member.role + 1) }
  role
}
