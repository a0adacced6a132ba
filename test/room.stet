// A report that a full server lets through has to free more real memory than it takes. If any kind
// didn't, enough of them would push the server to where it refuses everyone's.
import tasks
import ./deals { Attempt, Deal, Running, new_deal }
import ./server { server_full, status_of, with_server }

// Enough that what they free is more than a server can be overfilled by.
const reports_per_kind = 2_400

// Any two of reopening, having a key and being under warranty meet here, in each way that they can.
const kinds = [
  Attempt { fixes: 0, reopens: false, note_size: 4000, has_key: false },
  Attempt { fixes: 1, reopens: true, note_size: 4000, has_key: true },
  Attempt { fixes: 1, reopens: false, note_size: 4000, has_key: true, is_accepted: true },
  Attempt { fixes: 1, reopens: true, note_size: 4000, has_key: false, is_accepted: true },
]

data Crowd { attempt: Attempt, deal: Deal, deliveries: List<Running> }

fn gather(name: Str, attempt: Attempt) -> Crowd {
  deal = new_deal(name)
  deliveries = tasks.map_index(reports_per_kind, max_tasks: 16, _ => attempt.prepare(deal))
  Crowd { attempt, deal, deliveries }
}

fn Crowd.expect_to_free_memory(self, filler: Deal, drafts: Str) {
  filler.fill(filler.agency, drafts, server_full)
  _ = tasks.map(@deliveries, max_tasks: 16, running => @attempt.expect_taken(@deal.client, running))
  if status_of(@deal.agency, "/projects/{@deal.project}/milestones", `{"title": "More"}`) != 201 {
    panic("the server is still full after many of {@attempt}")
  }
}

fn main() {
  (filler, crowds) = with_server("300M", () => {
    (new_deal("filler"), List.filled_by(kinds.size, i => gather("crowd{i}", kinds[i])))
  })

  // The room isn't saved, so a restart has to set it aside again.
  with_server("300M", () => {
    drafts = filler.new_milestone()
    for crowd in crowds { crowd.expect_to_free_memory(filler, drafts) }
  })
}
