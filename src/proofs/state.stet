// What an artisan stands charged on a packet, from a reading of the workshop's whole history, and
// the lemmas which show that a walk of their entries adds up to that.
part of state

pub type Kind = metal | stones

spec fn of_kind(charges: Charges, kind: Kind) -> Int {
  if kind is :metal { charges.metal_mg } else { charges.stones_cents }
}

pub spec fn charged_in(history: History, id: Str, artisan: Str, kind: Kind) -> Int {
  history.entries().sum(((key, event)) => share(key.0, event, id, artisan, kind))
}

spec fn share(packet: Str, event: Event, id: Str, artisan: Str, kind: Kind) -> Int {
  opaque
  if packet != id or event.artisan != artisan { return 0 }
  match (event.entry?.movement, kind) {
    (some(:settled(job)), :metal) => job.charged_mg
    (some(:settled(job)), :stones) => job.charged_stones_cents
    (some(:refunded(refunded)), :metal) => -refunded.metal_mg
    (some(:refunded(refunded)), :stones) => -refunded.stones_cents
    else => 0
  }
}

spec fn charged_in_rows(
  history: History,
  rows: SpecMap<(Text, Text), Event>,
  id: Str,
  artisan: Str,
  kind: Kind,
) -> Int {
  history.entries()
    .sum(((key, event)) => if rows.has(key) { share(key.0, event, id, artisan, kind) } else { 0 })
}

proof fn others_charge_nothing(
  history: History,
  rows: SpecMap<(Text, Text), Event>,
  id: Str,
  artisan: Str,
) {
  require every (key, event) in history.entries() {
    if key.0 == id and event.artisan == artisan and event.entry is not none { rows.has(key) }
  }

  claim every kind: Kind {
    charged_in_rows(history, rows, id, artisan, kind) == charged_in(history, id, artisan, kind)
  }
}

proof fn one_row_less(
  history: History,
  rows: SpecMap<(Text, Text), Event>,
  rest: SpecMap<(Text, Text), Event>,
  key: (Text, Text),
  event: Event,
  id: Str,
  artisan: Str,
) {
  require history.row(key) == event, rows.has(key)
  require every other: (Text, Text) { rest.has(other) == (rows.has(other) and other != key) }
  claim every kind: Kind {
    charged_in_rows(history, rows, id, artisan, kind)
      == charged_in_rows(history, rest, id, artisan, kind) + share(key.0, event, id, artisan, kind)
  }
}
