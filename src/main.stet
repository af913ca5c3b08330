// Starts the server. Its settings are HOST, PORT, HOSTS, DATA, ADMIN_NAME and ADMIN_PASSWORD.
// NOTES.md lists the rules that must always hold.

import cores
import semaphore
import settings
import system
import server/auth
import server/config
import server/http
import server/members
import server/saved_state
import server/saved_state_disk
import ./accounts
import ./downloads
import ./drafts
import ./gauges
import ./loggers
import ./marks
import ./sign_offs
import ./statuses
import ./uploads
import ./watch_routes
import ./state { admin_role, database, State }

// A streamed reply can outlast its caller's access. So whatever it has read is sent only if they
// were still signed in afterward.
claim before http.BodyWriter.add(_, _) inside http.Stream.send_with {
  after saved_state.Database<State>.read returned _ {
    http.BodyWriter.still_signed_in returned :yes
  }
}

// No route gets around that by streaming in another way.
claim never uses http.Stream.write except [http.Stream.send_with, http.BodyWriter.add]

fn add_routes(edit router: http.Router<Text>) {
  accounts.add_routes(edit router)
  downloads.add_routes(edit router)
  gauges.add_routes(edit router)
  loggers.add_routes(edit router)
  marks.add_routes(edit router)
  sign_offs.add_routes(edit router)
  statuses.add_routes(edit router)
  uploads.add_routes(edit router)
  watch_routes.add_routes(edit router)
  router.health("/healthz", () => true)
}

fn sign_in(request: http.SignInRequest) -> auth.SignIn<Text> {
  members.identify_caller(request, database.members())
}

pub fn main() { serve(uploads.Quota {}, drafts.Pace {}) }

pub fn serve(quota: uploads.Quota, pace: drafts.Pace) {
  system.private_file_modes()  // so that this machine's other users can't read what it saves
  host = settings.host("HOST") else "127.0.0.1"
  port = settings.port("PORT") else 8080
  http_config = http.Config { max_body: 65_536, staff_role: admin_role }

  // Check the settings first, since opening the data may upgrade it, and that can't be undone.
  http_config.validate(host)
  with saved_state.Store = saved_state_disk.open(database),
      settings.Given = settings.give(quota),
      settings.Given = settings.give(pace),
      drafts.Turns = semaphore.Semaphore.new(1) {
    role = accounts.role_for_admin(settings.text("ADMIN_NAME") else "", database.members())
    members.add_admin_from_env("ADMIN_NAME", "ADMIN_PASSWORD", database, role)
    cores.each(config.core_count(port), _ => {
      http.serve(
        host,
        port,
        http_config,
        sign_in,
        http.coded_errors,
        add_routes,
        store: database.upkeep(),
      )
    })
  }
}
