// The stored data, and the rules that every change to it has to follow.
import json { Json }
import server/saved_state { Tx }
import server/store
import ./series
import ./tallies { Tally }
import ./watches { Watch }

const name_letters = ascii_set_where(c => c is 'a'..='z' | 'A'..='Z' | '0'..='9' | '-' | '_')

// The name of a gauge or a logger. It's safe in a URL and as a file's name.
pub type Name = Text
  where 1 <= it.size <= 64 and it.bytes.all(c => name_letters.has(c)),
    "must be 1 to 64 letters, digits, - or _"

pub type Bridge = Text where not it.is_blank() and it.size <= 200, "must be 1 to 200 bytes of text"

// `logger` names the one logger that may add readings.
pub data Gauge { bridge: Bridge, logger: Name }

pub type Note = Text where not it.is_blank() and it.size <= 500, "must be 1 to 500 bytes of text"

// `by` is a name and not an id, so that it outlasts the account.
pub data SignOff is Json { by: Text, at: Moment, note: Note }

pub type State {
  pub gauges: store.Table<Text, Gauge> = store.Table(),

  // The id of each logger's one working key. server/api_keys keeps the key's hash.
  pub logger_keys: store.Table<Text, Text> = store.Table(),

  // When each working key last stored a reading, by its `caller_id_of`. server/api_keys records
  // every use, but only saves that up to two minutes later.
  pub key_stored_at: store.Table<Text, Moment> = store.Table(),

  pub readings: series.Readings = store.Table(),

  // When an upload last stored a reading, by gauge. Older releases didn't record it.
  pub last_stored_at: store.Table<Text, Moment> = store.Table(),

  // Each gauge's current watch, and the last number that one of its watches had.
  pub watches: store.Table<Text, Watch> = store.Table(),
  pub watches_set: store.Table<Text, Size> = store.Table(),

  pub last_sign_offs: store.Table<Text, SignOff> = store.Table(),

  // The readings that statuses ignore, by gauge.
  pub marks: store.Table<Text, series.Marks> = store.Table(),

  // The tally so far for a series that's being read, by gauge.
  pub draft_tallies: store.Table<Text, Tally, store.Unsaved> = store.Table(),
}

pub State is store.Tables

pub const database = saved_state.Database<State>.new()

// An engineer's role is 0. This is the first admin's, and each later admin gets a higher one.
pub const admin_role = 1

pub State is saved_state.Stored {
  keeps_members = true

  fn rules(before: State, after: State, edit tx: Tx) {
    // A new table won't compile until it's listed here.
    State {
      gauges,
      logger_keys,
      key_stored_at: _,
      readings,
      last_stored_at: _,
      watches,
      watches_set: _,
      last_sign_offs,
      marks: _,
      draft_tallies: _,
    } = after

    is_admin = tx.role >= admin_role
    only_admins = gauges.all_changes(before.gauges, (_, _, _) => is_admin)
      and logger_keys.all_changes(before.logger_keys, (_, _, _) => is_admin)
    kept_only_admins =
      tx.keeps_rule("only an admin can change a gauge or a logger's key", only_admins)
    proved require kept_only_admins

    // A series is downloaded through its gauge, so without that its readings would be lost.
    gauges_stay = gauges.all_changes(before.gauges, (_, _, gauge) => gauge is not none)
    kept_gauges_stay = tx.keeps_rule("a gauge is never removed", gauges_stay)
    proved require kept_gauges_stay

    only_added = readings.all_old_rows(before.readings, _ => false)
    kept_only_added = tx.keeps_rule("a stored reading is never changed or removed", only_added)
    proved require kept_only_added

    only_own_gauges = readings.all_changes(before.readings, ((gauge, _), _, _) => {
      before.is_logger_of(tx.user_id, gauge)
    })

    kept_only_own_gauges =
      tx.keeps_rule("only a gauge's own logger can add readings to it", only_own_gauges)
    proved require kept_only_own_gauges

    alarms_stay = watches.all_changes(before.watches, (_, old_watch, new_watch) => {
      was = old_watch else return true
      not was.is_in_alarm() or (new_watch is some(watch) and watch.carries_on_from(was))
    })

    kept_alarms_stay = tx.keeps_rule("a watch in alarm stays, and loses no breach", alarms_stay)
    proved require kept_alarms_stay

    // Nobody can sign off a breach in the change that finds it, or ahead of time.
    only_seen = watches.all_changes(before.watches, (gauge, old_watch, new_watch) => {
      watch = new_watch else return true
      if watch.signed_off == 0 { return true }

      was = old_watch else return false
      if watch.drops_breach_of(was) { return true }

      is_recorded = last_sign_offs.get(gauge)?.at == tx.now
      watch.carries_on_from(was)
        and watch.signed_off <= if is_recorded { was.tally.breaches } else { was.signed_off }
    })

    kept_only_seen =
      tx.keeps_rule("only a recorded sign-off clears breaches, and only earlier ones", only_seen)
    proved require kept_only_seen

    // A sign-off names a watch's number and a count, and may come late. If the count could fall and
    // rise again, it would clear breaches that its author never saw.
    counts_rise = watches.all_changes(before.watches, (_, old_watch, new_watch) => {
      was = old_watch else return true
      watch = new_watch else return true
      watch.number > was.number or watch.carries_on_from(was)
    })

    tx.guard_rule("a watch that loses a breach gets a higher number", counts_rise)

    // To check this as the server runs would be to read whole series, so it's only proved.
    if not tx.skips_proof {
      proved require if before.is_valid() { after.is_valid() }
      proved require if before.is_valid() { counts_rise }
    }
  }
}

// Every watch agrees with all of its gauge's readings and marks, and has the last number that was
// given out. Every draft agrees with the readings that it has reached. Only stored readings are
// marked.
pub spec fn State.is_valid(self) -> Bool {
  watches_agree = every gauge: Text {
    if @watches.row(gauge) is some(watch) {
      watch.tally.through == series.last_seq
        and watch.tally.is_true_of(@readings, gauge)
        and watch.tally.marks == @marks_of(gauge)
        and @watches_set.row(gauge) == some(watch.number)
    }
  }

  drafts_agree = every gauge: Text {
    if @draft_tallies.row(gauge) is some(tally) { tally.is_true_of(@readings, gauge) }
  }

  marks_are_stored = every gauge: Text, seq: Int {
    if @marks_of(gauge).has(seq) { @readings.row((gauge, seq)) is not none }
  }

  watches_agree and drafts_agree and marks_are_stored
}

// That covers a new server, and the data of a release from before watches.
pub proof fn is_valid_without_watches(state: State) {
  require identical(state, State {
    ..state,
    watches: State {}.watches,
    marks: State {}.marks,
    draft_tallies: State {}.draft_tallies,
  })

  claim state.is_valid()
}

pub fn State.marks_of(self, gauge: Str) -> series.Marks { @marks.get(gauge) else [] }

// Returns whether the caller signed in with the current key of this gauge's logger.
pub fn State.is_logger_of(self, caller_id: Str, gauge_name: Str) -> Bool {
  // The rule and the route both call this, so no other claim would notice a mistake in it.
  claim result
    == (@gauges.row(gauge_name) is some(registered)
      and @logger_keys.row(registered.logger) is some(id)
      and caller_id == "key:{id}")

  gauge = @gauges.get(gauge_name) else return false
  key_id = @logger_keys.get(gauge.logger) else return false
  caller_id == caller_id_of(key_id)
}

// This is how server/api_keys names a key's caller.
pub fn caller_id_of(key_id: Str) -> Text { "key:{key_id}" }
