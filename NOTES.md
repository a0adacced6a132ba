# Notes

## Open questions
- **Is an order stale once another has paid for its complaint?** Not if that was on another milestone.
  It still shows as `proposed`, though signing it gets 409 `ordered`, and a sponsor can decline it.

## Rules that must always hold
1. Nothing binds us until both sponsors have signed it, and what was signed never changes. An order
   alters only what its change says.
2. A complaint is judged against the requirements both sides had signed for that delivery.
3. Silence leads to acceptance only after the full review period with no blocking defect open.
4. A request for extra work never stops that clock.
5. Only the two sponsors together can overturn a verdict.
6. We're billed only for accepted work, at the signed price, and never twice.
7. Nobody outside our project can see or change it.
8. Each side takes only its own steps, and the record of who did what, and when, is true and stays.
9. A client who reports a blocking defect in time isn't treated as silent for lack of room.
10. Once both sponsors have lowered a verdict, nobody but the client's sponsor can make a new defect of
    the same report on that delivery.

## Other rules
- Whoever creates a project names the client's sponsor, who isn't asked first. A sponsor adds people
  without asking them too.
- A person's side of a project is permanent, even after they leave. What they signed or ruled stays.
- A former sponsor's unmatched signature or ruling counts, until the new one declines the order or
  rules again.
- Joining without the server's `JOIN_CODE`, if it has one, gets 403 `join_code_needed`, whatever the
  name. Logging in needs no code. The server won't start if the code is set but empty.
- An account can't be renamed or deleted, and its password can't be reset.
- Requirements belong to a milestone. One that applies to several has to be signed for each.
- Either sponsor can decline an order until both have signed it. It's stale once another order is signed
  for the milestone, or its total is below what has been delivered. It can't be signed or declined
  then, and has to be drafted again.
- A change order that's signed after a delivery doesn't touch it. It's delivered, reviewed and billed
  afterward, in another delivery of the milestone.
- There's no warranty and no refund. An accepted delivery takes no new complaints, and a change order
  can't take the price below what has already been delivered.
- A milestone's next delivery needs the last one to be accepted, and a newer signed order. A build
  that only fixes defects is reported on their complaints.
- A review day is 24 hours, weekends included. A complaint that arrives at the very deadline is too
  late. Nobody is sent a reminder.
- The clock resumes where it paused, and runs while the server is down.
- A defect that's left open on an earlier delivery doesn't pause the next one's review, unless the
  client files it again there.
- The service takes the client's word for a result. The agency's remedy is a dispute.
- A result exactly at its limit meets it. A complaint that names no requirement, or one that its
  delivery's terms lack, is extra work.
- Devices match by their whole name, ignoring case, hyphens and all of Unicode's white space. All else
  counts, even a dash (–) or a zero-width space. A name is shown as it was typed, and a complaint is
  never judged again.
- Units have to match exactly. A report in another unit, or with no device where the requirement
  lists some, is refused.
- A complaint's `covered_by` is the order in force when it was filed, if those later terms ask for
  what the delivery's didn't.
- Work can be charged for again under a second complaint, if both sponsors sign. `covered_by` only
  warns them.
- After the agency reports a fix, the defect stays open until the client closes it, or lets one whole
  review period pass without reopening it.
- A fix can't be reopened with a result that meets its delivery's terms, unless it was proposed as
  extra work and only the sponsors made it a defect. A closed complaint can't be reopened, but the
  client can file it again until acceptance, within rule 10.
- The client's sponsor may accept with defects open. The agency still owes their fixes.
- A complaint can be disputed, even again or once it's closed, until an order is signed for it.
- A dispute doesn't pause the review by itself. The verdict stands until both sponsors give the same
  one, and nobody breaks a tie. So a disputed blocking defect keeps the review paused until it's closed.
- A ruling counts from when it's made. One that comes after acceptance gets the client a free fix, but
  doesn't undo the acceptance.
- A complaint is lowered while its verdict is milder than the one proposed, whatever its status. A report
  that would be proposed as a defect gets 409 `already_ruled` if its delivery has a lowered complaint with
  the same requirement and device, or no device in both, whatever the results. That comes before any
  refusal for lack of room. If several are lowered, the message names the first that was filed.
- Prices have two decimal places, and a milestone's is at most a trillion. Measurements have six.
  A review takes 1 to 365 days.
- The limits are 64 KiB for a request, 200 bytes for a name or title, 4,000 for a note or a
  requirement's text, 100 devices for a requirement, 1 MB for a milestone's terms, 2,000 complaints
  for a delivery, and 500 people, past or present, for a side.
- An account may add 300 MB, in which each record counts as 5 KB, a delivery as 8 KB more, and an order
  as the memory for its terms and its change besides. Each person after a side's fifth counts as 250 bytes.
- While a delivery shows a `deadline`, even if a fix has it paused, it takes a blocking defect or the
  reopening of one despite a full server, a used-up quota or its 2,000 complaints. That still counts
  toward the quota. No other write has this right, not even a ruling that would stop the clock.
