// The terms that the owner sets: who works for the workshop, and what they're insured to hold.
import json { Json }

pub type Name = Text where 1 <= it.size <= 200

// Euro cents, up to ten billion euros.
pub type Cents = Int where 0 <= it <= 1_000_000_000_000

pub type Craft = caster | setter | polisher
pub Craft is Json

pub type Crafts = List<Craft> where it.size <= 3

pub data Artisan is Json { name: Name, crafts: Crafts, insured_cents: Cents }
