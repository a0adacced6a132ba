// A milestone, and the orders that set and amend its terms.
import error
import server/store
import ./project { Side }
import ./stamp { Stamp }
import ./terms { Change, Price, Terms }
import ./words { Prose, Title }

// `in_force` is the id of the last order that both sponsors signed. `delivered_price` is what its
// deliveries so far come to.
pub data Milestone {
  title: Title,
  in_force: Text? = none,
  latest_delivery: Text? = none,
  delivered_price: Price = 0,
}

// There are no refunds, so a credit can only offset what hasn't been delivered.
pub fn Milestone.require_no_refund(self, terms: Terms) {
  if terms.price < @delivered_price {
    fail error.conflict("The total would be less than what's been delivered.", code: "refund")
  }
}

// What the sponsors are asked to sign. `amends` is the order that was in force when it was drafted,
// and `terms` is the whole of what would be in force afterward. `complaint` is the extra work that
// it pays for, if any.
pub data Proposal {
  milestone: Text,
  amends: Text?,
  complaint: Text?,
  note: Prose,
  change: Change,
  terms: Terms,
  drafted: Stamp,
}

pub type Order {
  pub readonly proposal: Proposal,
  agency_signed: Stamp? = none,
  client_signed: Stamp? = none,
  pub readonly declined: Stamp? = none,
}

pub Order is store.Row
pub Order is Equal

// An order is stale once another has amended the terms that it was drafted against, or more has
// been delivered than its total.
pub type Status = proposed | signed | declined | stale

pub fn Order.new(take proposal: Proposal) -> Order { Order { proposal } }

pub fn Order.signature(self, side: Side) -> Stamp? {
  match side {
    :agency => @agency_signed
    :client => @client_signed
  }
}

pub fn Order.is_signed(self) -> Bool {
  claim result == (@signature(:agency) is not none and @signature(:client) is not none)

  @agency_signed is not none and @client_signed is not none
}

pub fn Order.status(self, milestone: Milestone) -> Status {
  if @is_signed() { return :signed }
  if @declined is not none { return :declined }
  is_current =
    @proposal.amends == milestone.in_force and @proposal.terms.price >= milestone.delivered_price
  if is_current { :proposed } else { :stale }
}

// This is the `earlier` order, with `stamp` as a signature that `side` hadn't given yet.
pub spec fn Order.adds_signature(self, earlier: Order, side: Side, stamp: Stamp) -> Bool {
  identical(@proposal, earlier.proposal)
    and earlier.declined is none
    and @declined is none
    and earlier.signature(side) is none
    and @signature(side) == stamp
    and @signature(side.other()) == earlier.signature(side.other())
}

// The second signature puts the order, whose id is `id`, in force.
pub fn Order.sign(edit self, id: Str, edit milestone: Milestone, side: Side, stamp: Stamp) {
  claim identical(@proposal, old @proposal)

  // A side can sign just what shows as proposed, and that never leads to a refund.
  claim succeeds
    == ((old self).status(old milestone) is :proposed and (old self).signature(side) is none)
  claim if succeeds { @proposal.terms.price >= milestone.delivered_price }
  claim if succeeds { @signature(side) == stamp }
  claim every other: Side {
    other == side or @signature(other) == (old self).signature(other)
  }

  claim milestone.in_force
    == if succeeds and @is_signed() { some(id) } else { old milestone.in_force }

  @require_proposed(milestone)
  if @signature(side) is not none {
    fail error.conflict("Your side has already signed this order.", code: "already_signed")
  }

  match side {
    :agency => @agency_signed = stamp
    :client => @client_signed = stamp
  }

  if @is_signed() { milestone.in_force = id }
}

// A sponsor can also use this to take back a signature that the other hasn't matched yet.
pub fn Order.decline(edit self, milestone: Milestone, stamp: Stamp) {
  claim identical(self, Order { ..old self, declined: @declined })
  claim if succeeds { not @is_signed() and old @declined is none }
  claim if (old self).is_signed() { fails and identical(self, old self) }

  @require_proposed(milestone)
  @declined = stamp
}

fn Order.require_proposed(self, milestone: Milestone) {
  match @status(milestone) {
    :proposed => {}
    :signed => fail error.conflict("Both sides have signed this order.", code: "already_signed")
    :declined => fail error.conflict("This order was declined.", code: "declined")
    :stale => fail error.conflict("Another order or a delivery has overtaken this.", code: "stale")
  }
}
