// A gauge's series as a spreadsheet, for engineers.
import csv
import error
import server/http { Request, SignedIn }
import server/sheets
import server/verbs { Verbs }
import ./series { Reading, Seq }
import ./state { database }

pub fn add_routes(edit router: http.Router<Text>) {
  router.stream("GET /gauges/:gauge/readings.csv", download)
}

// The first and last numbers to include, since a series may outgrow a spreadsheet.
data Span is http.Query { from: Seq = 0, through: Seq = series.last_seq }

const rows_per_page = 2000

// Each page is a new read, so a slow client doesn't hold an old version of the store. Readings
// never change, so the sheet still has every one that was stored before the download began.
fn download(_: SignedIn<Text>, edit out: http.Stream, request: Request, gauge: Str, span: Span) {
  if not database.state().gauges.has(gauge) { fail error.not_found() }

  out.send_with(http.bytes(200, sheets.content_type, []).as_attachment("{gauge}.csv"), to => {
    var sheet = csv.Writer.for_people(','), next: Int = span.from
    to.add("\u{feff}")  // This tells Excel that the file is UTF-8.
    sheet.write_row(["seq", "taken_at", "width_mm"])
    loop {
      page = database.read(request, state => {
        series.page_of(state.readings, gauge, next, span.through, rows_per_page)
      })

      // The server's own check comes only every 30 s, in which a whole series could be sent.
      match to.still_signed_in() {
        :yes => {}
        :no => fail error.new(401)
        :unknown => fail error.unavailable("the caller's session couldn't be checked")
      }

      for ((_, seq), reading) in page { sheet.write_row(cells_of(seq, reading)) }
      to.add(sheet.take_text())
      ((_, last_sent), _) = page.last() else break
      next = last_sent + 1
    }
  })
}

fn cells_of(seq: Int, reading: Reading) -> List<Text> {
  ["{seq}", "{reading.taken_at}", reading.width_mm.text().without_trailing_zeros()]
}
