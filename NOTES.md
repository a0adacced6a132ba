# Notes

## Open questions
SPEC.md is silent on these. Each has the answer that the service gives today.

- **Does a dispute pause the review?** Not by itself. The proposed verdict stands until both
  sponsors give the same one. Otherwise a client could stop the clock by disputing any request, and
  an agency could restart it by disputing any defect. A ruling counts from when it's made, so one
  that comes after acceptance gets the client a free fix, but doesn't undo the acceptance.
- **What if the sponsors never agree?** Nobody breaks the tie. A disputed blocking defect keeps the
  review paused.
- **Who says that a defect is fixed?** The client. After the agency reports a fix, the defect stays
  open until the client closes it, or lets one whole review period pass without reopening it.
- **Is "the full review period" one unbroken stretch?** No. The clock resumes where it paused.
- **Do requirements belong to the project or to a milestone?** To a milestone. One that applies to
  several has to be signed for each.
- **What happens to a change order that's signed after the delivery?** It doesn't touch that
  delivery. It's delivered, reviewed and billed afterward, in another delivery of the milestone.
- **Is there a warranty, or a refund?** No. An accepted delivery takes no new complaints, and a
  change order can't take the price below what has already been delivered.

## Rules that must always hold
1. Nothing binds us until both sponsors have signed it, and what was signed never changes.
2. A complaint is judged against the requirements both sides had signed for that delivery.
3. Silence leads to acceptance only after the full review period with no blocking defect open.
4. A request for extra work never stops that clock.
5. Only the two sponsors together can overturn a verdict.
6. We're billed only for accepted work, at the signed price, and never twice.
7. Nobody outside our project can see or change it.
