// A tester uses up her quota, and then a stranger fills the server. Her blocking defects still have
// to stop the clock or a holdback's release, however large they are.
import ./deals { Attempt, new_deal, report_of }
import ./server { Made, join, over_limit, server_full, status_of, with_server }

// What a write adds depends on its note, and on whether its reply is kept for a retry. With a power
// of two of fixes, one more defect also doubles the room for its review's holds.
fn every_attempt() -> List<Attempt> {
  var attempts = List<Attempt>()
  for (fixes, reopens) in [(0, false), (1, false), (1, true)] {
    for note_size in [1, 1000, 4000] {
      for has_key in [false, true] {
        attempts.push(Attempt { fixes, reopens, note_size, has_key })
      }
    }
  }

  for (fixes, reopens) in [(128, false), (128, true), (1024, false)] {
    attempts.push(Attempt { fixes, reopens, note_size: 4000, has_key: true })
  }

  attempts + attempts.map(attempt => Attempt { ..attempt, is_accepted: true })
}

fn report_past_limits() {
  (deal, strangers, tess) = (new_deal("shop"), new_deal("stranger"), join("tess"))
  _ = deal.client.post_json<Made>("/projects/{deal.project}/people", `{"name": "tess"}`)
  attempts = every_attempt()
  for_quota = attempts.map(attempt => attempt.prepare(deal))
  for_memory = attempts.map(attempt => attempt.prepare(deal))
  accepted_when_full = deal.deliver()

  deal.fill(tess, deal.new_milestone(), over_limit)
  for i, attempt in attempts {
    complaints: Url = "/deliveries/{for_quota[i].delivery}/complaints"
    if status_of(tess, complaints, report_of(250)) != over_limit {
      panic("extra work got past a quota")
    }

    attempt.expect_taken(tess, for_quota[i])
    if status_of(tess, complaints, report_of(450)) != over_limit {
      panic("a defect got past a quota, though its delivery had no deadline")
    }
  }

  // The strangers take any room that comes free.
  drafts = strangers.new_milestone()
  for i, attempt in attempts {
    strangers.fill(strangers.agency, drafts, server_full)
    attempt.expect_taken(tess, for_memory[i])
  }

  strangers.fill(strangers.agency, drafts, server_full)
  deal.accept(accepted_when_full.delivery)
  strangers.fill(strangers.agency, drafts, server_full)
  Attempt {
    fixes: 0,
    reopens: false,
    note_size: 4000,
    has_key: true,
    is_accepted: true,
  }.expect_taken(tess, accepted_when_full)
}

fn main() { with_server("500M", report_past_limits) }
