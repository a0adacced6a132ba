# Defect or Extra Work

This is an HTTP service that takes an app agency's deliveries through client acceptance. It settles
whether a complaint is a defect, which the agency fixes for free, or extra work, which the client pays for.

A project has two sides, the agency and the client, and each has one *sponsor* who signs for it. The work
on each of its milestones goes like this:
1. Both sponsors sign an *order*, which has a price and measurable requirements. Later orders can amend it.
2. The agency makes a *delivery*, which starts a review of a set number of days.
3. The client files *complaints*. The service compares each with the terms that were signed for that
   delivery, and proposes a *verdict*. Either side can dispute it, and it then changes if both sponsors agree.
4. The review's clock pauses while a *blocking* defect is open, and resumes where it paused. After the agency
   reports a fix, the defect counts as open until the client closes it, or lets one whole review period pass
   without reopening it.
5. The delivery is accepted by the client's sponsor, or by silence when the clock runs out. It's then *billable*.
6. The terms may add a *warranty* after that, and hold part of the amount back. That *holdback* is released, and
   billable, once the warranty has passed and no blocking defect is open.

NOTES.md has the finer rules.

## Running it
`stet build` writes the server to `tmp/main`, which takes a few minutes the first time. Run that, and it
listens on `HOST:PORT` (127.0.0.1:8080) and keeps its data in the folder `DATA` (`data`). Anyone may join,
unless you set `JOIN_CODE`. Choose a long one, since wrong guesses aren't limited.

This example takes one milestone from its first order to a billable line. It needs curl and jq, and a server
that has no data yet. The comments show what it prints.

```sh
url=http://127.0.0.1:8080
join() { curl -s "$url/join" -d "name=$1&password=a+long+password" | jq -r .token; }
get() { curl -s "$url$2" -H "authorization: Bearer $1"; }
post() { curl -s "$url$2" -H "authorization: Bearer $1" -H 'content-type: application/json' -d "$3"; }
ann=$(join ann)  # Ann is the agency's sponsor.
cy=$(join cy)    # Cy is the client's.

# They both sign the requirements, and Ann delivers.
project=$(post $ann /projects '{"name": "Shop", "currency": "EUR", "client_sponsor": "cy"}' | jq -r .id)
milestone=$(post $ann /projects/$project/milestones '{"title": "Beta"}' | jq -r .id)
order=$(post $ann /milestones/$milestone/orders '{"note": "Version 1", "change": {
  "price": 9000, "review_days": 10, "set": {
    "login": {"text": "Log in", "target": "works", "devices": ["iPhone 15"], "blocking": true},
    "search": {"text": "Search", "target": {"at_most": {"value": 300, "unit": "ms"}}, "blocking": true}
  }}}' | jq -r .id)
post $ann /orders/$order/sign '{}' | jq .status  # "proposed"
post $cy /orders/$order/sign '{}' | jq .status   # "signed"
delivery=$(post $ann /milestones/$milestone/deliveries '{"note": "Build 41"}' | jq -r .id)

# Nobody signed for a Pixel 8, so that's extra work. The slow search is a defect, and pauses the review.
post $cy /deliveries/$delivery/complaints '{"note": "It crashes", "requirement": "login",
  "device": "Pixel 8", "result": "failed"}' | jq -c '[.verdict, .payer]'  # ["extra_work","client"]
defect=$(post $cy /deliveries/$delivery/complaints '{"note": "It is slow", "requirement": "search",
  "result": {"measured": {"value": 450, "unit": "ms"}}}' | jq -r .id)
get $cy /complaints/$defect | jq -c '[.verdict, .payer]'  # ["blocking_defect","agency"]
get $cy /deliveries/$delivery | jq .status                # "paused"

# Ann fixes it and Cy closes it, so the review resumes.
post $ann /complaints/$defect/fix '{"note": "Added an index"}' | jq .status  # "fixed"
post $cy /complaints/$defect/close '{"note": "It is fast now"}' | jq .status  # "closed"
get $cy /deliveries/$delivery | jq .status                                   # "in_review"

# Cy accepts without waiting for the ten days to pass, so the work is billable.
post $cy /deliveries/$delivery/accept '{}' | jq .status  # "accepted"
get $ann /projects/$project/billable | jq -c '.items[] | [.part, .amount, .currency]'
# ["acceptance",9000,"EUR"], or 9000.00 with a jq that keeps a number's digits
```

## Routes
| Route | Who | Body |
|-|-|-|
| `POST /join` | Anyone. If `JOIN_CODE` is set, it goes in a `join-code` header | `name`, `password`. Send the reply's `token` as a bearer token, until `POST /logout` |
| `POST /login` | Anyone | `name`, `password` |
| `POST /projects` | Becomes the agency's sponsor | `name`, `currency`, `client_sponsor` |
| `POST /projects/:id/people`, `DELETE /projects/:id/people/:name` | A sponsor, for their side | `name`, to add |
| `PUT /projects/:id/sponsor` | A sponsor, to hand over | `name` |
| `POST /projects/:id/milestones` | Either side | `title` |
| `POST /milestones/:id/orders` | Either side | `note`, `change`, and the id of the `complaint` that it pays for, if any |
| `POST /orders/:id/sign`, `/decline` | A sponsor | |
| `POST /milestones/:id/deliveries` | The agency | `note` |
| `POST /deliveries/:id/accept` | The client's sponsor | |
| `POST /deliveries/:id/release` | The client's sponsor, to release the holdback sooner | |
| `POST /deliveries/:id/complaints` | The client, until acceptance or the warranty's end | `note`, `result`, and a `requirement` and `device` if any |
| `POST /complaints/:id/fix` | The agency | `note` |
| `POST /complaints/:id/close`, `/reopen` | The client | `note`, and a new `result` to reopen |
| `POST /complaints/:id/dispute` | Either side | `note` |
| `POST /complaints/:id/rule` | A sponsor | `note`, `verdict` |
| `POST /complaints/:id/duplicate` | Either side | `note`, and the original's id in `of` |

Everyone on a project can `GET` its `/projects/:id`, `/milestones/:id`, `/orders/:id` (with the whole terms),
`/deliveries/:id` and `/complaints/:id`. The lists are `/projects`, `/projects/:id/milestones`,
`/projects/:id/disputes`, `/projects/:id/billable`, `/milestones/:id/orders`, `/milestones/:id/deliveries`,
`/deliveries/:id/complaints` and `/complaints/:id/history`. Pass a page's `next` as `?from=` until it's null.
A page has up to `?limit=` items, which is 50 unless you give it, and at most 200.

A refusal is `{"error": CODE, "message": …}`. A write can be retried with an `idempotency-key` header, apart
from the three for accounts.

### People
A person's `name` may be an email address, which is a name like any other. **Nobody checks who owns it,** so
ask someone what name they joined with before you put them on a project.

### Orders
A `change` has a `price`, which is added to the milestone's. It may `set` requirements by key, `remove` a list
of keys, and give `review_days`, which the first order has to. It may also give `warranty_days` (0 to 365) and
`holdback_percent` (0 to 50), which are 0 until an order gives them.

A requirement's `target` is `"works"`, or `at_most` or `at_least` a quantity. A requirement with no `devices`
holds on all of them.

### Deliveries
A delivery shows its `holdback`, and once it's accepted, its `warranty_until`. Its `release_at` is when the
holdback will be released if nobody acts, and is null while a blocking defect is unfixed. Afterward, `released`
has `by` and `at`.

A billable line has its delivery's fields, with `part`, `billable_at` and that part's own `amount`. The part
`acceptance` is the amount less the holdback, and `holdback` appears on release.

### Complaints and disputes
A `result` is `"failed"`, or a `measured` quantity. A `verdict` is `blocking_defect`, `minor_defect` or
`extra_work`, from the most severe to the mildest. A complaint that's filed after acceptance shows
`under_warranty`.

If the client's sponsor has given a milder verdict in a dispute, reopening the complaint withdraws that ruling,
and they can give it again.

Once both sponsors have lowered a complaint's verdict, a new defect with its requirement and device on that
delivery gets 409 `already_ruled`. The service can't tell a repeat from a new fault that looks the same, so the
client's sponsor may still file one, and it's judged afresh. Two reports that name no device have the same one.
A report that names another device isn't a repeat, even if its requirement holds on all of them, and nor is one
that was filed before the ruling.

### Duplicates
An open complaint that repeats another's delivery, requirement and device can be marked as its duplicate. Its
`status` is then `duplicate`, and its `duplicate_of`, which is otherwise null, names the original. It counts as
closed, can't be charged for, and takes no further step, so a marking can't be undone.

The agency gets 409 `not_covered` if the original isn't `open`, or wouldn't take a defect's place, as when its
verdict is milder, or it was filed with a better result than one that the defect was filed or reopened with. The
client can still mark those. **Notes aren't compared,** so the agency can mark two different faults as one if
their results allow it, as when both are `failed`.

## Known limits
- One account can fill a server of 500 MB within its quota of 300 MB, by sending large orders with idempotency keys.
- On a full server, accepting a delivery that has a holdback can get 507 if the request has an idempotency key.
  It's taken without one.
- A closed complaint that's then ruled a defect can't be fixed or reopened, and doesn't pause the review.
- Closing a request for extra work doesn't take back a signature on its order. The sponsor has to decline the order.
- Once a later delivery changes a requirement's unit, the earlier delivery's warranty takes no measurement of it
  as a defect.
- Two reports with no requirement and the same device count as repeats, whatever their notes say.
- A stranger can put anyone on a project without asking them, and a sponsor can't leave without a successor.

## When the server is full
An account may add 300 MB, and a delivery takes 2,000 complaints. At 75% of the server's memory (`STET_MEMORY`,
or the machine's), any write that adds data gets 507.

None of those should silence a client. So while a delivery shows a `deadline` or a `release_at`, even one that a
fix has put off, it still takes the blocking defect or reopening that would end it. It has memory of its own set
aside for that report, 8 KB or more, which no other delivery or account can use up. This room counts toward the
75%, so a server of 200 MB holds about 11,000 such deliveries.

The room is set aside again at each start, and the server won't start if that doesn't fit. Earlier builds set aside
far less, so **an upgrade may need more memory.** The error says how high `STET_MEMORY` has to be, and no data is lost.

The report can still be refused, with the clock running, in these cases:
- The disk is full.
- Memory is far past 75%, as after a restart with a lower limit. In a trial, reports were taken at
  about 86% and refused at 90%.
- Memory is 76% full, the report has an `idempotency-key`, and its sender has used 1,000 keys in the
  last day. It's taken if it's sent again without one.
- Memory is 77% full and the client isn't logged in, since logging in fails from then on.

**There's room for only one open blocking defect at a time.** On a full server, with a used-up quota or at a
delivery's 2,000 complaints, a second is refused while the first is open. A review waits for it, but a
warranty runs on, so it may be too late to file the second by the time that the first is fixed.

## What's proved, and what's only tested
What's proved holds for every input, and what's tested holds for the inputs that were tried.

### Proved
Most of this holds for every route and job, by the rules in src/rules/, which are checked on each write as well.

- **Signing.** No terms come into force without both signatures. Only a side's sponsor signs for it, and only
  a sponsor declines. A sponsor can't change the other side's sponsor or people, or the currency. What an order
  says never changes, and nothing about it does once it's signed or declined. Its terms are the earlier ones
  with just its change applied.
- **Judging.** A delivery keeps the terms, warranty and holdback that were in force when it was made, and its
  complaints go by those. A complaint is proposed as a defect exactly when it reports a failure or a missed
  limit of a signed requirement, on a device that the requirement covers. A new defect under warranty has to
  break the latest delivery's terms too. A fix is only reopened within one review period, by a result that
  breaks the terms. If only the sponsors made it a defect, the result may meet them.
- **Silence.** Only the client's sponsor or a full period on the review's clock accepts a delivery, and that's
  final. The clock stands still while one of the delivery's blocking defects is open, or has a fix that can
  still be reopened. No complaint is taken after acceptance or the deadline, except during a warranty.
- **Extra work.** Nothing but such a blocking defect pauses a review. No other complaint puts the deadline
  off, and nor does a dispute, unless the verdict changes.
- **Warranties.** A complaint is only under warranty on an accepted delivery. It can't undo that acceptance,
  or pause another delivery's review.
- **Verdicts.** A verdict changes only when both sides' sponsors have given the same one, each while they
  were sponsor. A reopening leaves no ruling of the client's that's milder than the verdict, so it takes a new
  one to lower it. Only the client's sponsor files a new defect with the same delivery, requirement and
  device as a complaint that the sponsors have lowered.
- **Prices.** A delivery's amount is the signed price less what was delivered before, and never changes. An
  order for a complaint only comes into force for undisputed extra work, and only once for that complaint. A
  complaint only counts as ordered once both sides have signed for it. An order never gets its second
  signature for a duplicate, and an ordered complaint never becomes one.
- **Billable lines.** A line never changes or goes. A delivery's first is its amount less its holdback. Its
  second is the holdback, and never comes before the release.
- **Holdbacks.** Only the client's sponsor releases one early, and only after acceptance. Otherwise it waits
  for the warranty's end, and until none of its delivery's blocking defects is open or has a fix that can still
  be reopened. Nothing that's done after that stops it, and a release is final. A holdback under warranty only
  lacks a `release_at` while a blocking defect is unfixed.
- **Outsiders.** Only someone who is on a project now can open or change its records, and anyone else gets
  the same refusal as for one that doesn't exist. Acceptance and release by silence need no caller.
- **The record.** Each draft, signature, decline, delivery, complaint and step has who made it and when it was
  saved, and so does a sponsor's acceptance or release. So a fix can't be dated back. A delivery's note and a
  complaint's report never change. Each change to a complaint adds to its history, which is never rewritten.
  Only the agency delivers and fixes, and only the client complains, reopens and closes, though either side
  can end a complaint by marking it as a duplicate.
- **Room to complain.** After a blocking defect is reported in time, its delivery has no `deadline`, however
  many complaints it has. After one under warranty, it has no `release_at`. That leaves out a report that gets
  `already_ruled` or `superseded`, or that the store doesn't save. It doesn't say that the report is kept, since
  one can be refused while another is open (see "When the server is full").
- **Marking a duplicate.** A marking leaves the original as it was, and the duplicate's report and verdict too.
  Only an open, undisputed complaint is marked, and it never changes again. Its original is another complaint
  with the same delivery, requirement and device, which isn't a duplicate at the time.
- **The agency's markings.** When the agency marks a duplicate, the original is open, and its verdict is no
  milder. If the duplicate is a defect, the original was filed as `failed`, or with a measurement in the same
  unit that's no better than any that the defect was filed or reopened with. That's only so at the moment of the
  marking. If the sponsors lower the original later, its duplicates don't come back.

**A duplicate counts as closed in all of these, even if nobody has fixed it.**

**Where the proofs stop.** They trust the store to save what it's given and to index it as it's told, the
machine's clock, and the library to say who is signed in. They're about changes, so they say nothing of
rows that an earlier build saved. They don't show that a route saves what the request asked for, that it
accepts a valid request, or that its reply shows what's saved.

### Only checked, on every write
The server refuses a write that takes an account past its quota. It also refuses one after which a milestone's
deliveries wouldn't add up to what it counts as delivered. Each delivery's amount is proved, but their sum isn't.

### Only tested
- Each route works for everyone who may use it, and saves and shows the right values.
- Nothing is billable before acceptance. A line appears at its acceptance or release, with that time. The
  billable list has just the project's lines, in order, and each on one page.
- A holdback is released at the very first moment that it may be, and `release_at` foretells that.
- Outsiders learn nothing from a list, a count, a repeated request or an order that names a complaint.
- A review ends and a holdback is released on time with no request, even on a full server. A fix shows as
  closed after one review period.
- A repeated, late or superseded report gets the right refusal, and an order shows as stale in just the
  right cases.
- A refused marking gets the right code. The agency can't mark a defect if the client has given a milder ruling
  in the original's dispute, or trade one that only the sponsors made for one that breaks the terms.
- The names of devices are matched correctly, and a verdict's `payer`, a complaint's `covered_by` and a
  milestone's status are right.
- A full server and a used-up quota take the blocking defect or reopening that ends a `deadline` or a
  `release_at`, and no other write on a complaint.
- A delivery's room is real memory, and more than its report takes, so other accounts' reports can't use it up.
- The limits on sizes are kept, and a quota is charged about as much memory as its account's orders take.
- Anyone who can join, whatever their name, can be made a sponsor, added to a side and removed from it.
- Joining needs the code, if there is one, and the code isn't logged or saved.
- Requests that race each other take effect one at a time, and a crash saves all of a write or none of it.
