// Roughly how much memory rows take, which is what an account's quota is charged.
// test/memory.stet holds the figures for orders against the real server.
import json
import ./delivery { Delivery }
import ./order { Proposal }
import ./project { Project, Side }
import ./terms { Key, Requirement }

pub const quota_bytes = 300_000_000

// Enough for a row with the longest note. Orders, deliveries and large teams are charged more.
pub const row_bytes = 5_000

// What these take besides their text. A short one takes many times the size of its JSON.
const requirement_bytes = 200
const list_item_bytes = 48

const person_bytes = 250

// A project's own row pays for this many on each side, so that a sponsor whose quota is used up can
// still bring in someone to act for them.
const free_people = 5

// Enough for the longest complaint, or for a shorter one and the reply that's kept for its retry.
pub const report_bytes = 8_000

// One more hold can double the size of a review's Map.
const hold_bytes = 64

// On a full server, an acceptance has to free more than it adds too. One with a holdback can't free
// the room for a report, which the warranty still needs, so it frees this.
const acceptance_bytes = 1_000

// The memory to set aside for the client's report that would end this delivery's deadline, or stop
// its holdback's release. A full server only takes a change that adds next to nothing, so that
// report has to free what it needs. A ruling that does the same doesn't free it.
pub fn room_for_report(delivery: Delivery) -> Int {
  claim if delivery.review.deadline() is not none { result >= report_bytes }
  claim if delivery.release_at() is not none { result >= report_bytes }

  review = delivery.review
  if delivery.is_all_billable() or (delivery.has_used_room and delivery.due() is none) { return 0 }

  for_acceptance = if review.acceptance is none and delivery.holdback > 0 {
    acceptance_bytes
  } else {
    0
  }

  report_bytes + review.holds.size * hold_bytes + for_acceptance
}

pub fn order_bytes(proposal: Proposal) -> Int {
  json.encode(proposal.terms).size
    + overhead(proposal.terms.requirements)
    + json.encode(proposal.change).size
    + overhead(proposal.change.set)
    + proposal.change.remove.size * list_item_bytes
}

fn overhead(requirements: Map<Key, Requirement>) -> Int {
  requirements.map((_, one) => requirement_bytes + one.devices.size * list_item_bytes).sum()
}

// What it costs to add this person to a side.
pub fn newcomer_bytes(project: Project, side: Side, id: Str) -> Int {
  if project.people.has(id) or project.people_count(side) < free_people { 0 } else { person_bytes }
}
