# Notes

## Open questions
There are none.

## Rules that must always hold
1. Nothing binds us until both sponsors have signed it, and what was signed never changes. An order
   alters only what its change says.
2. A complaint is judged against the requirements both sides had signed for that delivery.
3. Silence leads to acceptance only after the full review period with no blocking defect open.
4. A request for extra work never stops that clock. Nor does a complaint under warranty stop any
   review's clock, or undo an acceptance.
5. Only the two sponsors together can overturn a verdict. Once they've lowered one, nobody but the
   client's sponsor can make a new defect of the same report on that delivery.
6. We're billed only for accepted work, at the signed price, never twice and never for a duplicate. What
   has become billable stays so, and a delivery's lines never add up to more than its amount.
7. A holdback is billable only once the client's sponsor has released it, or the whole warranty has
   passed and no blocking defect is open.
8. Nobody outside our project can see or change it, and a sponsor can remove anyone else on their side,
   whatever their name.
9. Each side takes only its own steps, and the record of who did what, and when, is true and stays.
10. A client who reports a blocking defect in time isn't treated as silent for lack of room, however
    much other accounts have used.
11. Marking a duplicate never changes the original, or the duplicate's own report and verdict. The agency
    can only mark a defect as a duplicate of an open complaint that's at least as bad.

## Other rules
These are the ones that neither SPEC.md nor README.md gives.

### People
- A person's side of a project is permanent, even after they leave. What they signed or ruled stays.
- A former sponsor's unmatched signature or ruling counts, until the new one declines the order or
  rules again, or a reopening withdraws the ruling.
- Joining without the server's `JOIN_CODE`, if it has one, gets 403 `join_code_needed`, whatever the
  name. Logging in needs no code. The server won't start if the code is set but empty.
- An account can't be renamed or deleted, and its password can't be reset.

### Orders
- Requirements belong to a milestone. One that applies to several has to be signed for each.
- Either sponsor can decline an order until both have signed it. It's stale once another order is signed
  for the milestone, or its total is below what has been delivered. It can't be signed or declined
  then, and has to be drafted again.
- An order still shows as `proposed` once its complaint has been paid for on another milestone, or marked
  as a duplicate. Signing it gets 409 `ordered` or `duplicate`, and a sponsor can decline it.
- A change order that's signed after a delivery is delivered, reviewed and billed in another delivery of
  the milestone.
- There's no refund. A change order can't take the price below what has already been delivered.
- A draft whose terms would have a holdback but no warranty gets 400 `warranty_needed`.
- Work can be charged for again under a second complaint, if both sponsors sign. They're only warned, by
  its `covered_by`. That's the order in force when it was filed, if those later terms ask for what the
  delivery's didn't.

### Reviews
- A milestone's next delivery needs the last one to be accepted, and a newer signed order. A build
  that only fixes defects is reported on their complaints.
- A day of a review or a warranty is 24 hours, weekends included, and runs while the server is down. A
  complaint that arrives at the very deadline is too late. Nobody is sent a reminder.
- A defect that's left open on an earlier delivery doesn't pause the next one's review, unless the
  client files it again there.
- The client's sponsor may accept with defects open. The agency still owes their fixes.

### Complaints
- The service takes the client's word for a result. The agency's remedy is a dispute.
- A result exactly at its limit meets it. A complaint that names no requirement, or one that its
  delivery's terms lack, is extra work.
- Devices match by their whole name, ignoring case, hyphens and all of Unicode's white space. All else
  counts, even a dash (–) or a zero-width space. A name is shown as it was typed.
- Units have to match exactly. A report or a reopening in another unit is refused, and so is a report with
  no device where the requirement lists some.
- A closed complaint can't be reopened, but the client can file it again until acceptance or the
  warranty's end, within rule 5.

### Disputes
- A complaint can be disputed, even again or once it's closed, until it's ordered or marked as a duplicate.
- Nobody breaks a tie between the sponsors, so a disputed blocking defect keeps the review paused until
  they agree or it's closed.
- When a reopening withdraws the client's ruling, it does so whatever the new result. The dispute stays
  open, any other ruling stands, and the history keeps them all.
- A ruling counts from when it's made. One that comes after acceptance gets the client a free fix, but
  doesn't undo the acceptance, or a release.
- A complaint is lowered for as long as its verdict is milder than the one proposed, whatever its status.
  `already_ruled` goes by that whatever the results, and comes before any refusal for lack of room. If
  several are lowered, its message names the first that was filed.

### Duplicates
- A marking gets the first of these that fits: 400 `unknown_complaint`, and then 409 `duplicate`, `ordered`,
  `not_open` if it's fixed or closed, `disputed`, `not_a_repeat` and `not_covered`.
- An original may have been filed before or after its duplicate. If it's marked as a duplicate later, its
  own duplicates still name it.
- Any step on a duplicate, or drafting an order for it, gets 409 `duplicate`.
- The agency's marking of a defect also gets `not_covered` in these two cases:
  - The client's sponsor has given a milder verdict than the defect's in the original's open dispute.
  - Only the sponsors made it a defect, and the original breaks the terms, so that a fix which just meets
    them couldn't be reopened.
- In comparing results, `failed` is the worst. Of two measurements in one unit, the higher is worse if the
  delivery's requirement is `at_most`, and the lower if it's `at_least`. Any other two have to be equal.
  The original's reopenings don't count, and nor do the duplicates of either complaint.

### Warranties and holdbacks
- A warranty starts at acceptance, and `already_ruled` counts the review's complaints during it too. From its
  very end, filing gets 409 `warranty_over`, though what's filed carries on. With no warranty, it gets 409
  `accepted`.
- A warranty report that would be a defect gets 409 `superseded`, whoever sends it, if the terms of the
  milestone's latest delivery wouldn't make it one, or can't be compared with it. That comes before
  `already_ruled`. If they'd make it a milder or a worse defect, its own delivery's terms decide.
- A later delivery doesn't supersede a defect that's already filed. Its fix can still be reopened by a
  result that the later terms allow, and that keeps the holdback held.
- A holdback is rounded down to a cent. A blocking defect from the review keeps it held, just as one under
  warranty does.
- The client's sponsor may release a holdback even with defects open, which doesn't shorten the warranty.
  That gets 409 `not_accepted` before acceptance, and 409 `nothing_held` if it's 0.00 or released.
- Billable lines are in the order that they became billable. Those of the same moment are in the order of
  their deliveries, with a delivery's `acceptance` before its `holdback`.

### Sizes and room
- Prices have two decimal places, and a milestone's is at most a trillion. Measurements have six.
  A review takes 1 to 365 days, and `holdback_percent` is a whole number.
- The limits are 64 KiB for a request, 200 bytes for a name or title, 4,000 for a note or a
  requirement's text, 100 devices for a requirement, 1 MB for a milestone's terms, and 500 people, past
  or present, for a side. A delivery's 2,000 complaints include its duplicates and those under warranty.
- Toward an account's quota, each record counts as 5 KB, a delivery as 8 KB more, and an order as the
  memory for its terms and its change besides. Each person after a side's fifth counts as 250 bytes.
- The report that a delivery has room for still counts toward its sender's quota. No other write may use
  that room, not even a ruling that would stop the clock.
- A full server still accepts a delivery and releases its holdback on time, apart from the case of an
  idempotency key that README.md lists.
