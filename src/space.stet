// Roughly how much memory rows take, which is what an account's quota is charged.
// test/memory.stet holds the figures for orders against the real server.
import json
import ./order { Proposal }
import ./project { Project, Side }
import ./terms { Key, Requirement }

pub const quota_bytes = 300_000_000

// Enough for a row with the longest note. Orders, deliveries and large teams are charged more.
pub const row_bytes = 5_000

// What these take besides their text. A short one takes many times the size of its JSON.
const requirement_bytes = 200
const list_item_bytes = 48

const person_bytes = 250

// A project's own row pays for this many on each side, so that a sponsor whose quota is used up can
// still bring in someone to act for them.
const free_people = 5

pub fn order_bytes(proposal: Proposal) -> Int {
  json.encode(proposal.terms).size
    + overhead(proposal.terms.requirements)
    + json.encode(proposal.change).size
    + overhead(proposal.change.set)
    + proposal.change.remove.size * list_item_bytes
}

fn overhead(requirements: Map<Key, Requirement>) -> Int {
  requirements.map((_, one) => requirement_bytes + one.devices.size * list_item_bytes).sum()
}

// What it costs to add this person to a side.
pub fn newcomer_bytes(project: Project, side: Side, id: Str) -> Int {
  if project.people.has(id) or project.people_count(side) < free_people { 0 } else { person_bytes }
}
