// What the two sides agree on for a milestone.
import error
import json { Json }
import ./review { Period }
import ./words { Prose, Title }

pub type Amount = Decimal(2)

pub type PriceChange = Amount
  where -1_000_000_000_000 <= it <= 1_000_000_000_000, "must be within a trillion of 0"

pub type Price = Amount where 0 <= it <= 1_000_000_000_000, "must be from 0 to a trillion"
pub type ReviewDays = Int where 1 <= it <= 365
pub type WarrantyDays = Int where 0 <= it <= 365
pub type HoldbackPercent = Int where 0 <= it <= 50

// A requirement keeps its key from one version of the terms to the next.
pub type Key = Text
  where 1 <= it.size <= 64 and it.bytes.all(b => b is 'a'..='z' | '0'..='9' | '-' | '_' | '.'),
    "must have 1 to 64 lower-case letters, digits, dashes, underscores or dots"

pub type Number = Decimal(6)
pub data Quantity { value: Number, unit: Title }

pub type Target = works | at_most(Quantity) | at_least(Quantity)

pub type Devices = List<Title> where it.size <= 100, "must list at most 100 devices"

// With no devices, a requirement holds on any device. A breach of one that's blocking pauses the
// review.
pub data Requirement { text: Prose, target: Target, devices: Devices = [], blocking: Bool }

// The price is that of the whole milestone.
pub data Terms {
  requirements: Map<Key, Requirement>,
  review_days: ReviewDays,
  price: Price,
  warranty_days: WarrantyDays = 0,
  holdback_percent: HoldbackPercent = 0,
}

pub Terms is Json

pub fn Terms.review_period(self) -> Period {
  claim result.seconds() == @review_days * 86_400

  @review_days * 24h
}

// The price is added to the milestone's, so a negative one is a credit.
pub data Change {
  set: Map<Key, Requirement> = Map(),
  remove: List<Key> = [],
  review_days: ReviewDays?,
  price: PriceChange,
  warranty_days: WarrantyDays? = none,
  holdback_percent: HoldbackPercent? = none,
}

pub Change is Json

// Whether these are `current` with nothing but `change` applied. It doesn't call `amend`, since
// it's what checks that function's callers.
pub fn Terms.is_amendment(self, current: Terms?, change: Change) -> Bool {
  removed = Set.of(change.remove)
  @price == (current?.price else 0) + change.price
    and @review_days == (change.review_days else current?.review_days)
    and @warranty_days == (change.warranty_days else current?.warranty_days else 0)
    and @holdback_percent == (change.holdback_percent else current?.holdback_percent else 0)
    and change.set.all((key, requirement) => @requirements.get(key) == requirement)
    and @requirements.all((key, requirement) => {
      change.set.has(key)
        or (not removed.has(key) and current?.requirements.get(key) == requirement)
    })
    and (current is none
      or (current is some(was)
        and was.requirements.all((key, _) => @requirements.has(key) or removed.has(key))))
}

// `current` is none for a milestone's first terms.
pub fn amend(current: Terms?, change: Change) -> Terms {
  claim if succeeds { result.price == (current?.price else 0) + change.price }
  claim if succeeds {
    result.review_days == (change.review_days else current?.review_days)
  }

  claim if succeeds { changes_only_named(current, change, result) }
  claim if succeeds { result.is_amendment(current, change) }

  // A holdback with no warranty would never be released by itself.
  claim if succeeds { result.holdback_percent == 0 or result.warranty_days > 0 }

  review_days = change.review_days
    else current?.review_days
    else fail error.bad_request("The first terms need review_days.", code: "review_days_needed")
  price = Price.of((current?.price else 0) + change.price)
    else fail error.conflict("The total would be below 0 or over a trillion.", code: "bad_total")

  warranty_days = change.warranty_days else current?.warranty_days else 0
  holdback_percent = change.holdback_percent else current?.holdback_percent else 0
  if holdback_percent > 0 and warranty_days == 0 {
    fail error.bad_request("A holdback needs a warranty.", code: "warranty_needed")
  }

  var requirements = current?.requirements else Map<Key, Requirement>()
  if change.remove.any(key => not requirements.has(key) or change.set.has(key)) {
    fail error.bad_request(
      "Remove only what's in force, and don't also set it.",
      code: "bad_removal",
    )
  }

  removed = Set.of(change.remove)
  requirements.retain((key, _) => not removed.has(key))
  for key, requirement in change.set { requirements[key] = requirement }
  Terms { requirements, review_days, price, warranty_days, holdback_percent }
}

// A requirement changes only if the change names it.
spec fn changes_only_named(current: Terms?, change: Change, amended: Terms) -> Bool {
  every key: Key {
    amended.requirements.get(key)
      == if change.set.has(key) {
        change.set.get(key)
      } else if current is some(was) and not change.remove.has(key) {
        was.requirements.get(key)
      } else {
        none
      }
  }
}
