// The route for an artisan's statement in pure gold.
import error
import json { Json }
import time { Date }
import tzdata
import server/http { Request, SignedIn }
import server/verbs { Verbs }
import ./access { Viewer }
import ./history { Event }
import ./ledger { Entry }
import ./paging { Listing, PageSize }
import ./proofs/walks { one_row_less, others_add_nothing, sum_of_rows }
import ./state { database, History, State }
import ./totals { Column, Totals }

pub fn add_routes(edit router: http.Router<Text>) {
  router.read("GET /artisans/:id/statement", show)
}

// Both days are included, and are days in Valenza. The totals are always for the whole period, and
// only the lines come in pages.
data Period is http.Query {
  from: Date? = none,
  to: Date? = none,
  cursor: Text = "",
  limit: PageSize = 50,
}

pub data Line is Json { at: Moment, packet: Text, entry: Entry }

pub data Statement is Json {
  artisan: Text,
  name: Text,
  pure_gold: Totals,
  owed_ug: Int,
  lines: Listing<Line>,
}

// Whose statement it is, and for when. `end` is the first moment after the period.
pub data Scope { artisan: Text, start: Moment, end: Moment }

fn show(caller: SignedIn<Text>, request: Request, id: Str, period: Period) -> Statement {
  (start, end) = period.moments()
  scope = Scope { artisan: id, start, end }
  database.read(request, state => {
    statement_for(state, access.reader(caller), scope, period.cursor, period.limit)
  })
}

pub fn statement_for(
  state: State,
  viewer: Viewer,
  scope: Scope,
  cursor: Str,
  limit: Int,
) -> Statement {
  claim if succeeds {
    every column: Column {
      result.pure_gold.figure(column) == in_history(state.history, scope, column)
    }
  }

  claim if succeeds { result.owed_ug == in_history(state.history, scope, :owed) }
  claim if succeeds { viewer.is_staff or viewer.id == scope.artisan }
  claim if succeeds {
    every line in result.lines.items { is_line_of(state.history, scope.artisan, line) }
  }

  artisan = access.artisan(state, viewer, scope.artisan)
  pure_gold = totals_in(state.history, scope)
  Statement {
    artisan: scope.artisan,
    name: artisan.name,
    pure_gold,
    owed_ug: pure_gold.owed_ug(),
    lines: lines_in(state.history, scope, cursor, limit),
  }
}

fn lines_in(history: History, scope: Scope, cursor: Str, limit: Int) -> Listing<Line> {
  Scope { artisan: id, start, end } = scope
  rows = history.all_by(it => it.account).under(id).from((id, start)).before((id, end))
  paging.listing(rows.page<Line>(cursor, limit, (key, event) => line_for(id, key.0, event)))
}

fn line_for(artisan: Str, packet: Str, event: Event) -> Line? {
  if event.artisan != artisan { return none }
  Line { at: event.at, packet, entry: try event.entry }
}

// These are before and after every date.
const earliest = Moment.from_seconds(-500_000_000_000)
const latest = Moment.from_seconds(500_000_000_000)

// Returns the period's first moment, and the first one after it.
fn Period.moments(self) -> (Moment, Moment) {
  if @from is some(first) and @to is some(last) {
    error.check(first <= last, "`from` is after `to`.")
  }

  valenza = tzdata.load("Europe/Rome") else panic("the zone is built in")
  start = @from.map(day => valenza.start_of_day(day)) else earliest
  end = @to?.plus_days(1).map(day => valenza.start_of_day(day)) else latest
  (start, end)
}

fn totals_in(history: History, scope: Scope) -> Totals {
  claim every column: Column { result.figure(column) == in_history(history, scope, column) }

  var totals = Totals()
  rows = history.all_with_key(it => it.artisan, scope.artisan)
  spec var left = rows.rows_left()
  proof others_add_nothing<Column>(history, left, (_, event, column) => share(event, scope, column))
  for row in rows {
    invariant left == _rest.rows_left()
    invariant every column: Column {
      totals.figure(column) + in_rows(history, left, scope, column)
        == in_history(history, scope, column)
    }

    count_in(edit totals, row.value(), scope)
    proof one_row_less<Column>(
      history,
      left,
      _rest.rows_left(),
      row.key(),
      (_, event, column) => share(event, scope, column),
    )
    spec left = _rest.rows_left()
  }

  totals
}

fn count_in(edit totals: Totals, event: Event, scope: Scope) {
  proved require event.artisan == scope.artisan
  claim every column: Column {
    totals.figure(column) == (old totals).figure(column) + share(event, scope, column)
  }

  entry = event.entry else return
  if event.at < scope.start {
    totals.bring_forward(entry)
  } else if event.at < scope.end {
    totals.add(entry)
  }
}

spec fn is_line_of(history: History, artisan: Str, line: Line) -> Bool {
  any key: (Text, Text) {
    history.row(key) is some(event)
      and event.artisan == artisan
      and event.entry == line.entry
      and event.at == line.at
      and key.0 == line.packet
  }
}

// What a figure should be, from a reading of the workshop's whole history.
spec fn in_history(history: History, scope: Scope, column: Column) -> Int {
  history.entries().sum(((_, event)) => share(event, scope, column))
}

spec fn in_rows(
  history: History,
  rows: SpecMap<(Text, Text), Event>,
  scope: Scope,
  column: Column,
) -> Int {
  sum_of_rows(history, rows, (_, event) => share(event, scope, column))
}

spec fn share(event: Event, scope: Scope, column: Column) -> Int {
  opaque
  entry = event.entry else return 0
  if event.artisan != scope.artisan { return 0 }
  if scope.start <= event.at < scope.end { return totals.share_within(entry, column) }
  if event.at < scope.start { totals.share_before(entry, column) } else { 0 }
}
