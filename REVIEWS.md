# Reviews

## 2027-01-09, at 82179a3
**Four bugs found.** This review looked where the one below didn't. Ann is the agency's sponsor, Cy is the
client's, and Tess is on his side. The terms are those of the duplicates ticket.

### Bugs
Worst first. Each was seen on the built server.

1. **Someone whose name is an email address can't be removed from a project, or put on one.**
   - Input: `bo@agency.com` joins, creates a project, adds `dev` and hands over to him. All of that works. Dev
     then sends `DELETE /projects/:id/people/bo@agency.com`.
   - Right answer: 200, and then 404 for Bo. A sponsor removes their own side's people, and rule 7 keeps them out.
   - What it did: 400 `unknown_person`, "Nobody has signed up with that name", though the project lists that name.
     Bo stays for good, even after a restart. He went on to read the billable list, deliver, and report a fix.
   - Likewise `cy@client.com` joins and logs in with 200, but naming him as `client_sponsor` or adding him gets
     the same 400. Nor can an agency hand back to such a name. `tess@qa` is affected too, and `@tess` isn't. An
     account can't be renamed, so refusing these names at `/join` wouldn't help those who already have one.
2. **Strangers can get a client's blocking defect refused for lack of room, with the clock running.**
   - Input: with `STET_MEMORY=200M`, Ann delivers. Two strangers make 12,000 milestones on a project of their own,
     each with one blocking requirement, a signed order and a delivery. A third drafts orders until that gets 507.
     The strangers' client then reports a blocking defect, with a note of 4,000 bytes, on each of their deliveries.
     That all takes 33 seconds, with no idempotency keys and no restart. Cy, who is logged in, reports that
     `search` failed.
   - Right answer: 201, and a paused review, by rule 9. README.md says that each delivery has 8 KB or more set
     aside, and that "no other delivery or account can use that up". It does allow for memory that's far past 75%,
     but not for other accounts taking it there.
   - What it did: it took 10,468 of the strangers' reports, and then gave Cy 507. His delivery stayed `in_review`
     with its deadline, and logging in got 503. Both were the same a minute later. After a restart a report was
     taken, but logging in still got 503.
   - At 500M it took 16,629 reports to do the same, and about 1,350 more after each restart. There, 36,000
     deliveries with their milestones and orders took about 100 MB, which is under 3 KB each. In a run at 200M with
     keys, even reading a delivery got 503. So gap 7 below doesn't need a restart with less memory.
3. **One account can fill the server despite its quota, by sending idempotency keys.**
   - Input: with `STET_MEMORY=500M`, a milestone has signed terms of 0.9 MB, in 225 requirements of 4,000 bytes.
     Its agency's sponsor drafts `{"note": "x", "change": {"price": 0}}` and declines it, over and over, with a new
     `idempotency-key` on each request.
   - Right answer: 409 at the account's 300 MB (NOTES.md), while everyone else goes on writing, as test/memory.stet
     expects. That's what happens with no keys, after 301 drafts.
   - What it did: the server was full after 205 drafts and 5 seconds, with a third of the quota left. On another
     project, a new milestone, a fix and a second blocking defect each got 507.
4. **A holdback keeps a full server from accepting a delivery, if the request has a key.**
   - Input: a delivery has the note "Build 41" and a holdback of 10%, and a stranger fills the server. Cy sends
     `POST /deliveries/:id/accept` with an `idempotency-key`. He has used only a few keys.
   - Right answer: 200. NOTES.md says "A holdback doesn't keep a full server from accepting its delivery", and the
     same request gets 200 if the holdback is 0.
   - What it did: 507, five times out of five. It's taken without the key, or if the delivery's note has 2,000
     or 4,000 bytes.

### For the owner to decide
Each follows NOTES.md or README.md, and each was seen in a scene with a simulated clock and disk.

1. **The agency can keep the client's ruling until a worse result comes in.** Tess reports `search` at 301 ms, and
   in its dispute Cy rules it extra work. Ann doesn't match that, and reports a fix. Tess reopens it, since it now
   crashes. Ann then matches Cy's ruling, so the crash is extra work, and Tess's new report gets `already_ruled`.
   Silence makes 8100.00 billable on day 11. Should a reopening clear the rulings that came before it?
2. **A full disk treats a complaining client as silent.** The disk is full from day 9 to day 11, and Tess's blocking
   defect gets 507. Once there's room, the delivery is accepted as of day 10. A disk that fails from day 39 to day 41
   releases the holdback in the same way. Should time in which nothing can be saved count?
3. **A closed complaint that's ruled a defect can't be fixed.** Cy disputes "login fails on Pixel 8", Tess closes
   it, and both sponsors rule it a blocking defect. It shows that the agency pays, but the clock runs on. A fix gets
   `not_open`, a reopening gets `not_fixed`, and a new report is extra work again.
4. **Closing a request doesn't take back its order.** Cy signs an order for extra work, and then closes the complaint
   with "We don't want this". Ann signs, and the complaint goes from `closed` to `ordered`. He had to decline the order.

### What else I tried, and found nothing wrong with
- 35 other odd names, each added and removed if it could join, and 7 odd join codes. README.md's example, and
  repeated, misspelled and null fields in an order.
- 200 keyed reports and reopenings on a full server, with notes of up to 4,000 bytes of newlines, quotes, control
  characters or accents. A keyed report after 1,000 keys is refused a little past 75%, as README.md says.
- 12 callers at once, with 15,700 tries at orders, deliveries, acceptances, releases and handovers, and then a
  kill. Each milestone's orders made one chain, and its amounts and billable lines added up to the cent.
- A journal that was cut short, emptied, altered or removed, a data folder that was linked or replaced in use, and a
  second server on the same folder. Each worked or was refused, though one that's cut short starts with what's left,
  and says so in the log. Setting the clock back reopens a warranty that has ended, and README.md trusts that clock.

## 2027-01-09, at edf5bf9
**No bug found.** The gaps below follow the ticket or NOTES.md, but could hurt a user.

### What I tried
- On the built server: odd numbers, devices, names, ids, cursors and JSON; an outsider on each of a project's
  lists; retries with a key; 200 races of a marking with other markings or a signature; and restarts after a kill.
- The largest inputs: 1 MB of terms in 14,000 requirements, 200 such orders on a page, and 2,000 complaints of
  4 KB, nearly all marked as duplicates of one. A write took 2 to 25 ms on average.
- A server that a stranger had filled, restarts with less memory, and data saved by a build from before warranties.
- 63,000 random steps on 900 deliveries, against a separate model of the clock, the holdback, disputes and
  duplicates. Every refusal and time agreed. That ran on a copy in which a day took 40 ms.
- Gaps 1 and 2 ran to their end in scenes with a simulated clock, on the code as it's committed.

### For the owner to decide
Worst first, and each was seen. The people and terms are those of the duplicates ticket: Ann and Dev are the
agency, Cy and Tess the client, `search` is blocking at 300 ms, and 900.00 is held back for 30 days.

1. **A ruling on an original also ends its duplicates, and the sponsor isn't shown them.** On day 1 Tess reports
   `search` at 301 ms (A), and that it crashes (B). Ann disputes A, rules it extra work, and marks B as its
   duplicate. Cy agrees that 1 ms is no defect. Nothing in A or its history mentions B. The crash is never
   fixed or ruled on, and still shows `blocking_defect`, yet silence accepts on day 10 and releases on day 40.
   B can't be disputed, and Tess's new report gets `already_ruled`, so only Cy can file it again. Had Cy ruled
   just before the marking, it would have got `not_covered`. Should an original show its duplicates, or should
   lowering it bring them back?
2. **A late marking leaves the client almost no time.** Cy accepts on day 2. On day 30 Tess reports `search` at
   450 ms (A), and that it crashes (B). Ann fixes A on day 31. For ten days B is `open` and `release_at` is null,
   so Tess has no reason to reopen A. A minute before A's fix lapses, Ann marks B as its duplicate. The 900.00 is
   billable a minute later, and Tess then gets `not_fixed`, `duplicate` and `warranty_over`. Should the
   agency's marking give the client a whole period?
3. **The agency alone can end a defect that holds nothing up** (NOTES.md's second question). With no warranty, `login`
   fails (A), is fixed and closed, and fails again (B). Cy accepts with B open, so the agency still owes its fix.
   Dev marks B as a duplicate of A. Nobody can dispute B, reopen A or file again. The marking goes through under
   a warranty with no holdback too, where the client can file again until it ends.
4. **The agency alone can keep a complaint from the sponsors.** All reports with no requirement and no device
   count as repeats. Tess files "dark mode" (A), which she closes, and "deletes my data" (B), which is proposed as
   extra work. After acceptance, Dev marks B as a duplicate of A. Cy's dispute of B gets 409 `duplicate`, and with
   no warranty it can't be filed again.
5. **A change of unit takes a measurement out of the earlier warranty.** A second delivery restates `search` as
   0.3 s. On the first, 5000 ms gets `superseded` and 5 s gets `wrong_unit`, though both break both terms. It
   can be filed on the second, but that doesn't stop the first one's release.
6. **A tester gets around a ruling by naming any device.** Once `search` at 400 ms is ruled extra work, Tess's
   repeat gets `already_ruled`. With the device "-", it's a blocking defect and pauses the review again.
7. **The clock runs while the client can't log in.** A stranger filled a server of 200 MB, and it was restarted
   with 165 MB. Cy's login got 503, and the deadline stood. Tess, who was logged in, could still stop it. I
   couldn't block logins without the restart.
8. **A stranger can put anyone on a project.** Eve names Cy as a sponsor, and it's in his list. He can't leave
   without putting someone else in his place. If she adds and removes Tess, Tess's retry of an earlier write on
   another project gets 409 `already_done` in place of its reply. It isn't done twice.

The owner has already settled these, which behave as NOTES.md says: a former sponsor's signature counts, two
complaints can each be charged for the same work, an earlier delivery's defect doesn't pause the next review, a
filed defect isn't superseded, and a full server takes only one open blocking defect at a time.
