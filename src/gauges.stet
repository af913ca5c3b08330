// The register of gauges, which says where each one is and which logger reads it.
import error
import json { Json }
import server/http { Created, Reply, Request, Response, SignedIn, Staff }
import server/verbs { Verbs }
import ./state { database, Bridge, Gauge, Name }

pub fn add_routes(edit router: http.Router<Text>) {
  router.read("GET /gauges", list)
  router.write("POST /gauges", register)
  router.write("PUT /gauges/:gauge", amend)
}

data GaugeView is Json { name: Text, bridge: Text, logger: Text }
data GaugePage { gauges: List<GaugeView>, next: Text? }
GaugePage is Json { writes_null = true }

pub const page_size = 200

// `from` is the `next` of the page before.
data Wanted is http.Query { from: Text = "" }

fn list(_: SignedIn<Text>, request: Request, wanted: Wanted) -> GaugePage {
  database.read(request, state => {
    page = state.gauges.all().page(wanted.from, page_size, (name, gauge) => {
      GaugeView { name, bridge: gauge.bridge, logger: gauge.logger }
    })

    GaugePage { gauges: page.items, next: page.next }
  })
}

data NewGauge is Json { name: Name, bridge: Bridge, logger: Name }

fn register(admin: Staff<Text>, request: Request, new: NewGauge) -> Response {
  database.write(request, admin, (state, _) => {
    if state.gauges.has(new.name) { fail error.conflict("a gauge has that name", code: "taken") }
    state.gauges.insert(new.name, Gauge { bridge: new.bridge, logger: new.logger })
    Created(new).respond()
  })
}

data Amendment is Json { bridge: Bridge, logger: Name }

// Corrects a gauge's bridge, or hands the gauge to another logger.
fn amend(admin: Staff<Text>, request: Request, gauge: Str, amendment: Amendment) -> Response {
  database.write(request, admin, (state, _) => {
    if not state.gauges.has(gauge) { fail error.not_found() }
    state.gauges.put(gauge, Gauge { bridge: amendment.bridge, logger: amendment.logger })
    http.empty(204)
  })
}
