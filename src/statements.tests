// The proofs take a period as two moments. These tests cover how days become moments, and the
// lines.
import server/saved_state
import ./ledger { Issued }
import ./terms

fn day(text: Str) -> Date { Date.parse(text) else panic("it's a date") }

test "a period runs from midnight to midnight in Italy, even when the clocks change" {
  (date, start, end) = each(
    ("2027-01-09", "2027-01-08T23:00:00Z", "2027-01-09T23:00:00Z"),
    ("2027-03-28", "2027-03-27T23:00:00Z", "2027-03-28T22:00:00Z"),
    ("2027-10-31", "2027-10-30T22:00:00Z", "2027-10-31T23:00:00Z"),
    ("2227-07-01", "2227-06-30T22:00:00Z", "2227-07-01T22:00:00Z"),
  )
  (first, after) = Period { from: day(date), to: day(date) }.moments()
  expect first == time.parse(start) and after == time.parse(end)
}

test "an entry at midnight is in the day that begins then, in the lines as in the totals" {
  (start, end) = Period { from: day("2027-03-02"), to: day("2027-03-02") }.moments()
  var state = State {}
  state.artisans.put("ada", terms.Artisan { name: "Ada", crafts: [], insured_cents: 0 })

  // They're out of order, as if the clock had been set back.
  for (packet, artisan, at, metal_mg) in [
    ("a", "ada", end, 1_000),
    ("b", "ada", end - 1ms, 100),
    ("c", "ada", start, 10),
    ("d", "ada", start - 1ms, 1),
    ("e", "adam", start, 10_000),
  ] {
    entry = Entry { operation: "casting", fineness: 1, movement: :issued(Issued { metal_mg }) }
    event = Event { at, by: "", action: :post, artisan, stage: :issued, concerns: [], entry }
    state.history.insert((packet, "1"), event)
  }

  ada = access.writer(saved_state.fake_tx("ada", end, 0))
  statement = statement_for(state, ada, Scope { artisan: "ada", start, end }, "", 50)
  Totals { opening_ug, issued_ug, closing_ug, .. } = statement.pure_gold
  expect (opening_ug, issued_ug, closing_ug) == (1, 110, 111)
  expect statement.lines.items.map(line => line.packet) == ["c", "b"]
}
