// What an artisan stands charged on a packet, from a reading of the workshop's whole history.
part of state

pub type ChargeKind = metal | stones

spec fn of_kind(charges: Charges, kind: ChargeKind) -> Int {
  if kind is :metal { charges.metal_mg } else { charges.stones_cents }
}

pub spec fn charged_in(history: History, id: Str, artisan: Str, kind: ChargeKind) -> Int {
  history.entries().sum(((key, event)) => share(key.0, event, id, artisan, kind))
}

spec fn share(packet: Str, event: Event, id: Str, artisan: Str, kind: ChargeKind) -> Int {
  opaque
  if packet != id or event.artisan != artisan { return 0 }
  match (event.entry?.movement, kind) {
    (some(:settled(job)), :metal) => job.charged_mg
    (some(:settled(job)), :stones) => job.charged_stones_cents
    (some(:refunded(refunded)), :metal) => -refunded.metal_mg
    (some(:refunded(refunded)), :stones) => -refunded.stones_cents
    else => 0
  }
}

spec fn charged_in_rows(
  history: History,
  rows: SpecMap<(Text, Text), Event>,
  id: Str,
  artisan: Str,
  kind: ChargeKind,
) -> Int {
  sum_of_rows(history, rows, (key, event) => share(key.0, event, id, artisan, kind))
}
