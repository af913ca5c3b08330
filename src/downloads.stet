// A gauge's series as a spreadsheet, for engineers.
import csv
import error
import server/exports
import server/http { SignedIn }
import server/sheets
import server/verbs { Verbs }
import ./series { Seq }
import ./state { database }

pub fn add_routes(edit router: http.Router<Text>) {
  // The whole sheet is written before any is sent, which for a full gauge is more work than an
  // export is usually allowed.
  options = http.Options { ..exports.long, cpu: 60s }
  router.with(options, group => group.stream("GET /gauges/:gauge/readings.csv", download))
}

// The first and last numbers to include, since a series may outgrow a spreadsheet.
data Span is http.Query { from: Seq = 0, through: Seq = series.last_seq }

// The sheet shows the series at one moment, so it never has part of a batch.
fn download(caller: SignedIn<Text>, edit out: http.Stream, gauge: Str, span: Span) {
  snapshot = database.state()
  if not snapshot.gauges.has(gauge) { fail error.not_found() }

  var sheet = csv.Writer.for_people(',')
  sheet.write_row(["seq", "taken_at", "width_mm"])
  sheets.send(
    database.upload_folder().path,
    caller.id,
    exports.File { name: "{gauge}.csv" },
    take sheet,
    snapshot,
    (state, rows) => {
      wanted = state.readings.all().from((gauge, span.from)).through((gauge, span.through))
      rows.of(wanted, ((_, seq), reading, cells) => {
        cells.write_cell("{seq}")
        cells.write_cell("{reading.taken_at}")
        cells.write_cell(reading.width_mm.text().without_trailing_zeros())
      })
    },
    () => database.members().get(caller.id) is not none,
    edit out,
  )
}
