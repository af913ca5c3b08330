// The register of gauges, which says where each one is and which logger reads it.
import error
import json { Json }
import server/http { Created, Reply, Request, Response, Staff }
import server/verbs { Verbs }
import ./state { database, Bridge, Gauge, Name }

pub fn add_routes(edit router: http.Router<Text>) { router.write("POST /gauges", register) }

data NewGauge is Json { name: Name, bridge: Bridge, logger: Name }

fn register(admin: Staff<Text>, request: Request, new: NewGauge) -> Response {
  database.write(request, admin, (state, _) => {
    if state.gauges.has(new.name) { fail error.conflict("a gauge has that name", code: "taken") }
    state.gauges.insert(new.name, Gauge { bridge: new.bridge, logger: new.logger })
    Created(new).respond()
  })
}
