// Strangers make many deliveries of their own, and use the room of each on a full server. That
// mustn't take anything from anyone else's.
import tasks
import ./deals { Attempt, Running, new_deal }
import ./server { log_in, server_full, with_server }

fn report_after_a_crowd() {
  (deal, crowd, filler) = (new_deal("shop"), new_deal("crowd"), new_deal("filler"))
  (ours, drafts) = (deal.deliver(), filler.new_milestone())

  // These are made one at a time, since the store packs their index keys more tightly then.
  var theirs = List<Running>()
  while theirs.size < 12_000 {
    running = crowd.deliver(:no_warranty) catch e {
      if e.code != "{server_full}" { fail e }
      break
    }

    theirs.push(running)
  }

  filler.fill(filler.agency, drafts, server_full)
  report = Attempt { fixes: 0, reopens: false, note_size: 4000, has_key: false }
  _ = tasks.map(theirs, max_tasks: 16, running => report.expect_taken(crowd.client, running))
  report.expect_taken(deal.client, ours)
  _ = log_in("shop-client")
}

fn main() { with_server("200M", report_after_a_crowd) }
