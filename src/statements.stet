// The route for an artisan's statement in pure gold.
import error
import json { Json }
import time { Date }
import tzdata
import server/http { Request, SignedIn }
import server/verbs { Verbs }
import ./access
import ./ledger { Entry }
import ./paging { Listing, PageSize }
import ./state { database, State }
import ./totals { Totals }

pub fn add_routes(edit router: http.Router<Text>) {
  router.read("GET /artisans/:id/statement", show)
}

// Both days are included, and are days in Valenza. The totals are always for the whole period, and
// only the lines come in pages.
data Period is http.Query {
  from: Date? = none,
  to: Date? = none,
  cursor: Text = "",
  limit: PageSize = 50,
}

data Line is Json { at: Moment, packet: Text, entry: Entry }

data Statement is Json {
  artisan: Text,
  name: Text,
  pure_gold: Totals,
  owed_ug: Int,
  lines: Listing<Line>,
}

fn show(caller: SignedIn<Text>, request: Request, id: Str, period: Period) -> Statement {
  (start, end) = period.moments()
  database.read(request, state => {
    artisan = access.artisan(state, access.reader(caller), id)
    pure_gold = totals_between(state, id, start, end)
    rows = state.history.all_by(it => it.account).under(id).from((id, start)).before((id, end))
    lines = rows.page<Line>(period.cursor, period.limit, ((packet, _), event) => {
      Line { at: event.at, packet, entry: try event.entry }
    })

    Statement {
      artisan: id,
      name: artisan.name,
      pure_gold,
      owed_ug: pure_gold.owed_ug(),
      lines: paging.listing(lines),
    }
  })
}

// These are before and after every date.
const earliest = Moment.from_seconds(-500_000_000_000)
const latest = Moment.from_seconds(500_000_000_000)

// Returns the period's first moment, and the first one after it.
fn Period.moments(self) -> (Moment, Moment) {
  if @from is some(first) and @to is some(last) {
    error.check(first <= last, "`from` is after `to`.")
  }

  valenza = tzdata.load("Europe/Rome") else panic("the zone is built in")
  start = @from.map(day => valenza.start_of_day(day)) else earliest
  end = @to?.plus_days(1).map(day => valenza.start_of_day(day)) else latest
  (start, end)
}

fn totals_between(state: State, artisan: Str, start: Moment, end: Moment) -> Totals {
  var opening_ug = 0
  for row in state.history.all_by(it => it.account).under(artisan).before((artisan, start)) {
    opening_ug += row.value().outstanding_ug(artisan)
  }

  var totals = Totals(opening_ug)
  for row in state.history
      .all_by(it => it.account)
      .under(artisan)
      .from((artisan, start))
      .before((artisan, end)) {
    if row.value().entry is some(entry) { totals.add(entry) }
  }

  totals
}
