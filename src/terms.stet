// What the two sides agree on for a milestone.
import json { Json }
import ./words { Prose, Title }

pub type Amount = Decimal(2)
pub type Price = Amount where 0 <= it <= 1_000_000_000_000, "must be from 0 to a trillion"
pub type ReviewDays = Int where 1 <= it <= 365

// A requirement keeps its key from one version of the terms to the next.
pub type Key = Text
  where 1 <= it.size <= 64 and it.bytes.all(b => b is 'a'..='z' | '0'..='9' | '-' | '_' | '.'),
    "must have 1 to 64 lower-case letters, digits, dashes, underscores or dots"

pub type Number = Decimal(6)
pub data Quantity { value: Number, unit: Title }

pub type Target = works | at_most(Quantity) | at_least(Quantity)

pub type Devices = List<Title> where it.size <= 100, "must list at most 100 devices"

// With no devices, a requirement holds on any device. A breach of one that's blocking pauses the
// review.
pub data Requirement { text: Prose, target: Target, devices: Devices = [], blocking: Bool }

// The price is that of the whole milestone.
pub data Terms { requirements: Map<Key, Requirement>, review_days: ReviewDays, price: Price }
pub Terms is Json
