# Notes

## Open questions
- **Should a server start if it can't set aside every delivery's room?** It doesn't, since it couldn't keep
  rule 18. Earlier builds set aside far less than they said, so one that's nearly full and has thousands of
  running deliveries needs a higher `STET_MEMORY` to upgrade. The error says how high, and no data is lost.

## Rules that must always hold
1. Nothing binds us until both sponsors have signed it, and what was signed never changes. An order
   alters only what its change says.
2. A complaint is judged against the requirements both sides had signed for that delivery.
3. Silence leads to acceptance only after the full review period with no blocking defect open.
4. A request for extra work never stops that clock.
5. Only the two sponsors together can overturn a verdict.
6. We're billed only for accepted work, at the signed price, and never twice.
7. Nobody outside our project can see or change it.
8. Each side takes only its own steps, and the record of who did what, and when, is true and stays.
9. A client who reports a blocking defect in time isn't treated as silent for lack of room.
10. Once both sponsors have lowered a verdict, nobody but the client's sponsor can make a new defect of
    the same report on that delivery.
11. A holdback is billable only once the client's sponsor has released it, or the whole warranty has
    passed and no blocking defect is open.
12. What has become billable stays so, and a delivery's lines never add up to more than its amount.
13. A complaint under warranty never undoes an acceptance or stops any review's clock.
14. Marking a duplicate never changes the original, or the duplicate's own report and verdict.
15. A duplicate is never charged for.
16. A sponsor can remove anyone else on their side, whatever their name.
17. The agency can only mark a defect as a duplicate of an open complaint that's at least as bad.
18. Other accounts can't use up a delivery's room for a blocking defect.

## Other rules
- Whoever creates a project names the client's sponsor, who isn't asked first. A sponsor adds people
  without asking them too.
- A person's side of a project is permanent, even after they leave. What they signed or ruled stays.
- A former sponsor's unmatched signature or ruling counts, until the new one declines the order or
  rules again, or a reopening withdraws the ruling.
- Joining without the server's `JOIN_CODE`, if it has one, gets 403 `join_code_needed`, whatever the
  name. Logging in needs no code. The server won't start if the code is set but empty.
- An account can't be renamed or deleted, and its password can't be reset.
- Requirements belong to a milestone. One that applies to several has to be signed for each.
- Either sponsor can decline an order until both have signed it. It's stale once another order is signed
  for the milestone, or its total is below what has been delivered. It can't be signed or declined
  then, and has to be drafted again.
- An order whose complaint has been paid for on another milestone still shows as `proposed`, though
  signing it gets 409 `ordered`. A sponsor can decline it.
- A change order that's signed after a delivery doesn't touch it. It's delivered, reviewed and billed
  afterward, in another delivery of the milestone.
- There's no refund. A change order can't take the price below what has already been delivered.
- A milestone's next delivery needs the last one to be accepted, and a newer signed order. A build
  that only fixes defects is reported on their complaints.
- A review day is 24 hours, weekends included. A complaint that arrives at the very deadline is too
  late. Nobody is sent a reminder.
- The clock resumes where it paused, and runs while the server is down.
- A defect that's left open on an earlier delivery doesn't pause the next one's review, unless the
  client files it again there.
- The service takes the client's word for a result. The agency's remedy is a dispute.
- A result exactly at its limit meets it. A complaint that names no requirement, or one that its
  delivery's terms lack, is extra work.
- Devices match by their whole name, ignoring case, hyphens and all of Unicode's white space. All else
  counts, even a dash (–) or a zero-width space. A name is shown as it was typed, and a complaint is
  never judged again.
- Units have to match exactly. A report in another unit, or with no device where the requirement
  lists some, is refused.
- A complaint's `covered_by` is the order in force when it was filed, if those later terms ask for
  what the delivery's didn't.
- Work can be charged for again under a second complaint, if both sponsors sign. `covered_by` only
  warns them.
- After the agency reports a fix, the defect stays open until the client closes it, or lets one whole
  review period pass without reopening it.
- A fix can't be reopened with a result that meets its delivery's terms, unless it was proposed as
  extra work and only the sponsors made it a defect. A closed complaint can't be reopened, but the
  client can file it again until acceptance or the warranty's end, within rule 10.
- The client's sponsor may accept with defects open. The agency still owes their fixes.
- A complaint can be disputed, even again or once it's closed, until it's ordered or marked as a duplicate.
- A dispute doesn't pause the review by itself. The verdict stands until both sponsors give the same
  one, and nobody breaks a tie. So a disputed blocking defect keeps the review paused until it's closed.
- A reopening withdraws the client's unmatched ruling if that's milder than the complaint's verdict, whatever
  the new result. The dispute stays open, any other ruling stands, and the history keeps them all.
- A ruling counts from when it's made. One that comes after acceptance gets the client a free fix, but
  doesn't undo the acceptance, or a release.
- A complaint is lowered while its verdict is milder than the one proposed, whatever its status. A report
  that would be proposed as a defect gets 409 `already_ruled` if its delivery has a lowered complaint with
  the same requirement and device, or no device in both, whatever the results. That comes before any
  refusal for lack of room. If several are lowered, the message names the first that was filed.
- Anyone on a project may mark a complaint as a duplicate. It then counts as closed, and any step on it, or
  drafting or signing an order for it, gets 409 `duplicate`. Such an order still shows as `proposed`, and
  can be declined. A duplicate still counts toward its delivery's 2,000, and as lowered if it was.
- A marking gets the first of these that fits: 400 `unknown_complaint`, and then 409 `duplicate`, `ordered`,
  `not_open` if it's fixed or closed, `disputed`, `not_a_repeat` and `not_covered`.
- An original has to be another complaint with the same delivery, requirement and device, matched as for
  `already_ruled`, and not a duplicate. The order of their filing doesn't matter. If it's
  marked as a duplicate later, its own duplicates still name it.
- The agency's marking of any complaint gets 409 `not_covered` unless the original is `open`. Its marking of
  a defect does in these cases too:
  - The original's verdict is milder, or the client's sponsor has given a milder one in its open dispute.
  - Only the sponsors made it a defect, and the original breaks the terms, so that a fix which just meets
    them couldn't be reopened.
  - The result that the original was filed with isn't at least as bad as each of the defect's own, from its
    filing and its reopenings. The original's reopenings don't count, and nor do the duplicates of either.
- `failed` is the worst result. Of two measurements in one unit, the higher is worse if the delivery's
  requirement is `at_most`, and the lower if it's `at_least`. Any other two have to be equal.
- Terms have 0 to 365 `warranty_days` and a whole `holdback_percent` of 0 to 50. Each is 0 until a change
  gives it. A draft whose terms would have a holdback but no warranty gets 400 `warranty_needed`. A
  delivery keeps the figures of its own order.
- A warranty starts at acceptance, and its days are 24 hours. Until it ends, complaints are filed as in
  the review, and `already_ruled` and the limit of 2,000 count those of both. From its very end, filing
  gets 409 `warranty_over`, though what's filed carries on. With no warranty, it gets 409 `accepted`.
- A warranty report that would be a defect gets 409 `superseded`, whoever sends it, if the terms of the
  milestone's latest delivery wouldn't make it one, or can't be compared with it. That comes before
  `already_ruled`. If they'd make it a milder or a worse defect, its own delivery's terms decide.
- A later delivery doesn't supersede a defect that's already filed. Its fix can still be reopened by a
  result that the later terms allow, and that keeps the holdback held.
- A holdback is rounded down to a cent. It's released at the first moment, from the warranty's end on, at
  which none of its delivery's blocking defects is open or has a fix that can be reopened, whenever
  they were filed. That happens on time even if the server is down.
- The client's sponsor may release a holdback sooner, even with defects open. That gets 409
  `not_accepted` before acceptance, and 409 `nothing_held` if it's 0.00 or released. A release is final,
  and doesn't shorten the warranty.
- Billable lines are in the order that they became billable. Those of the same moment are in the order of
  their deliveries, with a delivery's `acceptance` before its `holdback`.
- Prices have two decimal places, and a milestone's is at most a trillion. Measurements have six.
  A review takes 1 to 365 days.
- The limits are 64 KiB for a request, 200 bytes for a name or title, 4,000 for a note or a
  requirement's text, 100 devices for a requirement, 1 MB for a milestone's terms, 2,000 complaints
  for a delivery, and 500 people, past or present, for a side.
- An account may add 300 MB, in which each record counts as 5 KB, a delivery as 8 KB more, and an order
  as the memory for its terms and its change besides. Each person after a side's fifth counts as 250 bytes.
- While a delivery shows a `deadline` or a `release_at`, even if a fix has put that off, it takes a
  blocking defect or the reopening of one despite a full server, a used-up quota or its 2,000 complaints.
  That still counts toward the quota. No other write has this right, not even a ruling that would stop
  the clock.
- A holdback doesn't keep a full server from accepting its delivery, or from releasing it on time.
