// The lemmas which show that a walk of one artisan's entries adds up to what the whole history
// says. A statement's totals and a packet's charges are both added up that way. Each has several
// figures, and `share` says what an event adds to one of them.
import ../history { Event }
import ../state { History }

pub type EventKey = (Text, Text)

pub spec fn sum_of_rows(
  history: History,
  rows: SpecMap<EventKey, Event>,
  amount: fn(EventKey, Event) -> Int,
) -> Int {
  history.entries().sum(((key, event)) => if rows.has(key) { amount(key, event) } else { 0 })
}

pub proof fn others_add_nothing<Figure>(
  history: History,
  rows: SpecMap<EventKey, Event>,
  share: fn(EventKey, Event, Figure) -> Int,
) {
  require every figure: Figure {
    every (key, event) in history.entries() { rows.has(key) or share(key, event, figure) == 0 }
  }

  claim every figure: Figure {
    sum_of_rows(history, rows, (key, event) => share(key, event, figure))
      == history.entries().sum(((key, event)) => share(key, event, figure))
  }
}

pub proof fn one_row_less<Figure>(
  history: History,
  rows: SpecMap<EventKey, Event>,
  rest: SpecMap<EventKey, Event>,
  done: EventKey,
  share: fn(EventKey, Event, Figure) -> Int,
) {
  require rows.has(done)
  require every key: EventKey { rest.has(key) == (rows.has(key) and key != done) }
  claim every figure: Figure {
    if history.row(done) is some(counted) {
      sum_of_rows(history, rows, (key, event) => share(key, event, figure))
        == sum_of_rows(history, rest, (key, event) => share(key, event, figure))
          + share(done, counted, figure)
    }
  }
}
