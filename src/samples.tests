// The packets that the scenes post. A scene that needs another changes a field of one of these.
import json { Json }

pub data Lot is Json { kind: Text, count: Int, each_mg: Int, each_cents: Int }

// The body of `POST /packets`. A packet with no stones leaves that field out.
pub data Posting is Json {
  description: Text,
  fineness: Int = 750,
  gross_mg: Int,
  stones: List<Lot>? = none,
  route: List<Text>,
}

pub fn diamonds(count: Int) -> Lot {
  Lot { kind: "diamond", count, each_mg: 10, each_cents: 1_000 }
}

pub const ruby = Lot { kind: "ruby", count: 1, each_mg: 200, each_cents: 15_000 }

// 10 g of 18-carat gold, which is worth 750 euros.
pub const plain_ring = Posting { description: "Ring", gross_mg: 10_000, route: ["polish"] }

// The same gold, with 100 euros of stones that weigh 100 mg.
pub const diamond_ring = Posting {
  description: "Ring",
  gross_mg: 10_100,
  stones: [diamonds(10)],
  route: ["setting", "polish"],
}

// The same gold, with 250 euros of stones that weigh 300 mg.
pub const ruby_ring = Posting {
  description: "Ring",
  gross_mg: 10_300,
  stones: [diamonds(10), ruby],
  route: ["setting", "polish"],
}

pub const shank = Posting { description: "Shank", gross_mg: 8_000, route: ["casting"] }

// 2 g of gold, with two sapphires that weigh 10 g. With glass in their place it weighs 8,250 mg.
pub const pendant = Posting {
  description: "Pendant",
  gross_mg: 12_000,
  stones: [Lot { kind: "sapphire", count: 2, each_mg: 5_000, each_cents: 100_000 }],
  route: ["setting"],
}

// 20 g of gold, with 100 mg of diamonds and 200 mg of rubies.
pub const batch = Posting {
  description: "Batch",
  gross_mg: 20_300,
  stones: [diamonds(10), Lot { kind: "ruby", count: 2, each_mg: 100, each_cents: 20_000 }],
  route: ["setting", "polish"],
}

// A finished packet with no metal.
pub fn loose(lot: Lot) -> Posting {
  Posting { description: "Stones", gross_mg: lot.count * lot.each_mg, stones: [lot], route: [] }
}

// The same packet, with nothing left to do.
pub fn finished(packet: Posting) -> Posting { Posting { ..packet, route: [] } }
