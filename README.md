# Defect or Extra Work

An HTTP service that takes an app agency's deliveries through client acceptance. The two sides sign
measurable requirements, and amend them by priced change orders. Each complaint is compared with the
terms that were signed for its delivery, to propose who pays: the agency for a defect, or the client
for extra work. Disputes go to the two sponsors. The review clock pauses while a blocking defect is
open, and an accepted delivery is billable. The terms may add a warranty after that, and hold part of
the amount back until it has passed. NOTES.md has the rules, and the open questions.

## Running it
`stet build` writes the server to `tmp/main`. Run that, and it listens on `HOST:PORT`
(127.0.0.1:8080) and keeps its data in the folder `DATA` (`data`). Anyone may join, unless you set
`JOIN_CODE`. Choose a long one, since wrong guesses aren't limited. Then, with curl and jq:

```sh
url=http://127.0.0.1:8080
post() { curl -s "$url$2" -H "authorization: Bearer $1" -H 'content-type: application/json' -d "$3"; }
join() { curl -s "$url/join" -d "name=$1&password=a+long+password" | jq -r .token; }
ann=$(join ann)  # the agency's sponsor
cy=$(join cy)    # the client's

project=$(post $ann /projects '{"name": "Shop", "currency": "EUR", "client_sponsor": "cy"}' | jq -r .id)
milestone=$(post $ann /projects/$project/milestones '{"title": "Beta"}' | jq -r .id)
order=$(post $ann /milestones/$milestone/orders '{"note": "Version 1", "change": {
  "price": 9000, "review_days": 10, "set": {
    "login": {"text": "Log in", "target": "works", "devices": ["iPhone 15"], "blocking": true},
    "search": {"text": "Search", "target": {"at_most": {"value": 300, "unit": "ms"}}, "blocking": true}
  }}}' | jq -r .id)
post $ann /orders/$order/sign '{}' | jq .status  # "proposed"
post $cy /orders/$order/sign '{}' | jq .status   # "signed"
delivery=$(post $ann /milestones/$milestone/deliveries '{"note": "Build 41"}' | jq -r .id)

post $cy /deliveries/$delivery/complaints '{"note": "It crashes", "requirement": "login",
  "device": "Pixel 8", "result": "failed"}' | jq -c '[.verdict, .payer]'  # ["extra_work","client"]
post $cy /deliveries/$delivery/complaints '{"note": "It is slow", "requirement": "search",
  "result": {"measured": {"value": 450, "unit": "ms"}}}' | jq -c '[.verdict, .payer]'  # ["blocking_defect","agency"]
curl -s $url/deliveries/$delivery -H "authorization: Bearer $cy" | jq .status  # "paused"
```

## Routes
| Route | Who | Body |
|-|-|-|
| `POST /join` | Anyone. If `JOIN_CODE` is set, it goes in a `join-code` header | `name`, `password`. Send the reply's `token` as a bearer token, until `POST /logout` |
| `POST /login` | Anyone | The same |
| `POST /projects` | Becomes the agency's sponsor | `name`, `currency`, `client_sponsor` |
| `POST /projects/:id/people`, `DELETE /projects/:id/people/:name` | A sponsor, for their side | `name`, to add |
| `PUT /projects/:id/sponsor` | A sponsor, to hand over | `name` |
| `POST /projects/:id/milestones` | Either side | `title` |
| `POST /milestones/:id/orders` | Either side | `note`, `change`, and the id of the `complaint` that it pays for, if any |
| `POST /orders/:id/sign`, `/decline` | A sponsor | |
| `POST /milestones/:id/deliveries` | The agency | `note` |
| `POST /deliveries/:id/accept` | The client's sponsor | |
| `POST /deliveries/:id/release` | The client's sponsor, to release the holdback sooner | |
| `POST /deliveries/:id/complaints` | The client, until acceptance or the warranty's end | `note`, `result`, and a `requirement` and `device` if any |
| `POST /complaints/:id/fix` | The agency | `note` |
| `POST /complaints/:id/close`, `/reopen` | The client | `note`, and a new `result` to reopen |
| `POST /complaints/:id/dispute` | Either side | `note` |
| `POST /complaints/:id/rule` | A sponsor | `note`, `verdict` |
| `POST /complaints/:id/duplicate` | Either side | `note`, and the original's id in `of` |

- A `change` has a `price`, which is added to the milestone's. It may `set` requirements by key,
  `remove` a list of keys, and give `review_days`, which the first order has to. It may also give
  `warranty_days` (0 to 365) and `holdback_percent` (0 to 50), which are 0 at first.
- A delivery shows its `holdback`, and once it's accepted, its `warranty_until`. A complaint that's filed
  after acceptance shows `under_warranty`. `release_at` is when the holdback will be released if nobody acts,
  and is null while a blocking defect is open. Afterward, `released` has `by` and `at`.
- A billable line has its delivery's fields, with `part`, `billable_at` and that part's own `amount`. The
  part `acceptance` is the amount less the holdback, and `holdback` appears on release.
- A `target` is `"works"`, or `at_most` or `at_least` a quantity. A requirement with no `devices`
  holds on all of them. A `result` is `"failed"`, or a `measured` quantity.
- A `verdict` is `blocking_defect`, `minor_defect` or `extra_work`.
- Once both sponsors have lowered a complaint's verdict, a new defect with its requirement and device
  on that delivery gets 409 `already_ruled`. The service can't tell a repeat from a new fault that looks
  the same, so the client's sponsor may still file one, and it's judged afresh. A report that names
  another device isn't a repeat, even if its requirement holds on all of them, and nor is one that was
  filed before the ruling.
- An open complaint that repeats another's delivery, requirement and device can be marked as its duplicate.
  Its `status` is then `duplicate`, and its `duplicate_of`, which is otherwise null, names the original. It
  counts as closed, can't be charged for, and takes no further step, so a marking can't be undone. The agency
  gets 409 `not_covered` if the original wouldn't take a defect's place, as when its verdict is milder, or
  it's closed and the defect is holding up a review or a holdback. The client can still mark those.
- Everyone on a project can `GET` its `/projects/:id`, `/milestones/:id`, `/orders/:id` (with the
  whole terms), `/deliveries/:id` and `/complaints/:id`.
- The lists are `/projects`, `/projects/:id/milestones`, `/projects/:id/disputes`,
  `/projects/:id/billable`, `/milestones/:id/orders`, `/milestones/:id/deliveries`,
  `/deliveries/:id/complaints` and `/complaints/:id/history`. Pass a page's `next` as `?from=` until
  it's null. A page has up to `?limit=` items (50, and at most 200).
- A refusal is `{"error": CODE, "message": …}`. A write can be retried with an `idempotency-key`
  header, apart from the three for accounts.

## When the server is full
At 75% of its memory (`STET_MEMORY`, or the machine's), a write that adds data gets 507. But each
delivery that shows a `deadline` or a `release_at` has memory of its own set aside, 8 KB or more, for
the blocking defect or reopening that would end it. No other delivery or account can use that up. The
report can still be refused, with the clock running, in these cases:
- The disk is full.
- Memory is far past 75%, as after a restart with a lower limit. In a trial, reports were taken at
  about 86% and refused at 90%.
- Memory is 76% full, the report has an `idempotency-key`, and its sender has used 1,000 keys in the
  last day. It's taken if it's sent again without one.
- Memory is 77% full and the client isn't logged in, since logging in fails from then on.

**There's room for only one open blocking defect at a time.** On a full server, with a used-up quota or at a
delivery's 2,000 complaints, a second is refused while the first is open. A review waits for it, but a
warranty runs on, so it may be too late to file the second by the time that the first is fixed.

## What's proved, and what's only checked
The numbers are those of the rules in NOTES.md. Most of this is proved for every route and job, from
the rules in src/rules.stet, which are checked on each write as well.

| Rule | Proved |
|-|-|
| 1 | No terms come into force without both signatures. Only a side's sponsor signs for it, and only a sponsor declines. A sponsor can't change the other side's sponsor or people, or the currency. What an order says never changes, and nor does a signed or declined order. An order's whole terms are those of the order that it amends, with just its change applied. |
| 2 | A delivery keeps the terms that were in force when it was made, with their warranty and their share of its amount as its holdback. Each complaint, and each later step on it, goes by those. It's proposed as a defect exactly when it reports a failure or a missed limit of a signed requirement, on a device that this covers. A fix is reopened only within the period, by a result that breaks those terms, or by any that can be compared with them if only the sponsors made it a defect. A new defect under warranty also breaks the terms of the milestone's latest delivery. |
| 3 | Until acceptance, the clock's holds are exactly those of the delivery's complaints. It keeps time while nothing holds it, and stands still while something does. So there's no deadline while one of its own blocking defects is open, and none before the client has had a whole period to try its fix or has closed it. A duplicate counts as closed. Unless the client marks it, a blocking defect that holds up a review or a holdback only becomes a duplicate of one that's open, or whose fix can still be reopened. Only the client's sponsor or a full period on that clock accepts a delivery. Acceptance is final, and a complaint after it or the deadline is only taken under warranty, before that ends. |
| 4 | A review is paused only while one of its own complaints is a blocking defect that hasn't closed. A complaint with no hold never puts the deadline off, and a dispute changes no hold unless the verdict changes. |
| 5 | A verdict changes only when both sides' sponsors have given the same one, each while they were sponsor. Only the client marks a defect as a duplicate of a complaint with a milder verdict. |
| 6 | A delivery's amount is the signed price less what was delivered before, and never changes. What counts as delivered moves only with a new delivery. An order for a complaint is only signed for undisputed extra work, and only once for that complaint. A complaint only counts as ordered once both sides have signed its order. |
| 7 | A row's contents are read for a request only if its caller is on that project now, and only such a caller changes it. The exceptions are a review that ends, and a holdback that's released, by silence. Opening another project's row fails just as opening a missing one does. |
| 8 | A draft, signature, decline, delivery, acceptance or release by a sponsor, complaint or step has its caller's id and the time that it was saved. So a fix can't be dated back. A delivery keeps its note and stamp, and a complaint its filing. Each change to a complaint adds to its history, which is never rewritten. Only the agency delivers and fixes, and only the client complains, reopens and closes. |
| 9 | Filing a blocking defect in time leaves the review paused with no deadline, however many complaints it has, unless rule 10 refuses it or the store doesn't save it. In the same way, filing one before the `warranty_until` that a delivery shows leaves no `release_at`, unless it's superseded. |
| 10 | Only the client's sponsor adds a defect that has the delivery, requirement and device of a lowered complaint. |
| 11 | Only the client's sponsor releases a holdback early, and only after acceptance. Otherwise it's released no sooner than the warranty's end, and at a moment when each of its delivery's blocking defects is closed, has a fix that's too old to reopen, or was marked as a duplicate within rule 3. A step that comes after that moment is too late to stop it. Only an unfixed blocking defect leaves a holdback under warranty with no `release_at`. A release is final. |
| 12 | A delivery's line never changes or goes. Its first is its amount less its holdback, and its second is the holdback, once that's released. |
| 13 | A complaint is only under warranty on an accepted delivery. By rules 3 and 4, it can't undo that or pause another delivery's review. |
| 14 | A marking leaves the original as it was, and the duplicate's report and verdict too. Only an open, undisputed complaint is marked, and its original is another with the same delivery, requirement and device, which isn't a duplicate at the time. A duplicate never changes again. |
| 15 | An order never gets its second signature for a duplicate, and an ordered complaint never becomes one. |

**Where the proofs stop.** They trust the store to save what it's given and to index it as it's told, the
machine's clock, and the library to say who is signed in. They're about changes, so they say nothing of
rows that an earlier build saved. They don't show that a route saves what the request asked for, that it
accepts a valid request, or that its reply shows what's saved.

**Only checked, on every write:** each account's quota, and the sum of a milestone's deliveries
against what it counts as delivered, which follows from rule 6 but isn't proved as a sum.

**Only tested:**
- Each route works for everyone who may use it, and saves and shows the right values.
- The billable list has just the project's lines, in order, and each on one page.
- A holdback is released at the very first moment that it may be, and `release_at` foretells that.
- Outsiders learn nothing from a list, a count, a repeated request or an order that names a complaint.
- A review ends and a holdback is released on time with no request, even on a full server, and a fix shows as closed after a period.
- A repeat's refusal and its message, which code a late or superseded report gets, and that an order
  shows as stale in just the right cases.
- Which code a refused marking gets, and the rest of `not_covered`: a report that's newer than the
  original's fix, the client's ruling in the original's dispute, and a defect that only the sponsors made.
- Matching the names of devices, a verdict's `payer`, `covered_by` and a milestone's status.
- A full server and a used-up quota take the reports of rule 9, and no other write on a complaint.
- The limits, and that a quota is charged about as much memory as its account's orders take.
- Joining needs the code, if there is one, and the code isn't logged or saved.
- What happens in a race or a crash.
