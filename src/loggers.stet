// Loggers' keys. Each logger has one, which an admin issues. To server/api_keys a logger is a team,
// so its key doesn't depend on the admin's account.
import error
import json { Json }
import server/account
import server/api_keys
import server/http { Request, Response, Staff }
import server/members
import server/verbs { Verbs }
import ./state { admin_role, caller_id_of, database, Name, State }

pub fn add_routes(edit router: http.Router<Text>) {
  router.read("GET /loggers", list)
  router.write("DELETE /loggers/:logger/key", revoke_key)
  router.with(members.slow, group => group.write("POST /loggers/:logger/key", issue_key))
}

data LoggerView is Json { name: Text, key_issued_at: Moment, key_last_used_at: Moment? }
data Loggers is Json { loggers: List<LoggerView> }

// Lists the loggers that have a key.
fn list(_: Staff<Text>, request: Request) -> Loggers {
  accounts = database.members()
  database.read(request, state => {
    loggers = state.logger_keys.all().keys().flat_map(name => {
      api_keys.list(accounts, :team(name)).map(key => {
        uses_seen = [key.last_used_at, state.key_stored_at.get(caller_id_of(key.id))]
        key_last_used_at = uses_seen.filter_map(at => at).max()
        LoggerView { name, key_issued_at: key.created_at, key_last_used_at }
      })
    })

    Loggers { loggers }
  })
}

// Records that the caller's key has stored a reading. A later time that's on record stays, since
// the clock may have been set back.
pub fn record_key_use(edit state: State, caller_id: Str, now: Moment) {
  state.key_stored_at.put(caller_id, max(now, state.key_stored_at.get(caller_id) else now))
}

data Issued is Json { logger: Text }

// Ends the logger's old key, if it has one. The library adds the new one to the reply as "key", and
// that's the only time it's shown. A key outlasts the session, so an admin who logged in over ten
// minutes ago has to send their password.
fn issue_key(admin: Staff<Text>, request: Request, logger: Name) -> Response {
  password = account.password_if_sent(request)
  api_keys.create(
    request,
    http.caller_of_staff(admin),
    password,
    logger,
    database,
    password_grace: 10m,
    rights: :team(logger),
    (state, tx, key) => {
      // The library took the admin as a plain caller, so this change can't assume their role.
      if tx.role < admin_role { fail error.forbidden() }

      if state.logger_keys.get(logger) is some(old_id) {
        api_keys.revoke(edit tx, :team(logger), old_id)
        state.key_stored_at.remove(caller_id_of(old_id))
      }

      state.logger_keys.put(logger, key.id)
      http.json_of(201, Issued { logger })
    },
  )
}

fn revoke_key(admin: Staff<Text>, request: Request, logger: Str) -> Response {
  database.write(request, admin, (state, tx) => {
    key_id = error.found(state.logger_keys.get(logger))
    tx.allow_when_full()  // A stolen key may be what filled the disk.
    api_keys.revoke_team_keys(edit tx, logger)
    state.logger_keys.remove(logger)
    state.key_stored_at.remove(caller_id_of(key_id))
    http.empty(204)
  })
}
