# Reviews

## 2027-01-09, at edf5bf9
**No bug found.** The gaps below follow the ticket or NOTES.md, but could hurt a user.

### What I tried
- On the built server: odd numbers, devices, names, ids, cursors and JSON; an outsider on each of a project's
  lists; retries with a key; 200 races of a marking with other markings or a signature; and restarts after a kill.
- The largest inputs: 1 MB of terms in 14,000 requirements, 200 such orders on a page, and 2,000 complaints of
  4 KB, nearly all marked as duplicates of one. A write took 2 to 25 ms on average.
- A server that a stranger had filled, restarts with less memory, and data saved by a build from before warranties.
- 63,000 random steps on 900 deliveries, against a separate model of the clock, the holdback, disputes and
  duplicates. Every refusal and time agreed. That ran on a copy in which a day took 40 ms.
- Gaps 1 and 2 ran to their end in scenes with a simulated clock, on the code as it's committed.

### For the owner to decide
Worst first, and each was seen. The people and terms are those of the duplicates ticket: Ann and Dev are the
agency, Cy and Tess the client, `search` is blocking at 300 ms, and 900.00 is held back for 30 days.

1. **A ruling on an original also ends its duplicates, and the sponsor isn't shown them.** On day 1 Tess reports
   `search` at 301 ms (A), and that it crashes (B). Ann disputes A, rules it extra work, and marks B as its
   duplicate. Cy agrees that 1 ms is no defect. Nothing in A or its history mentions B. The crash is never
   fixed or ruled on, and still shows `blocking_defect`, yet silence accepts on day 10 and releases on day 40.
   B can't be disputed, and Tess's new report gets `already_ruled`, so only Cy can file it again. Had Cy ruled
   just before the marking, it would have got `not_covered`. Should an original show its duplicates, or should
   lowering it bring them back?
2. **A late marking leaves the client almost no time.** Cy accepts on day 2. On day 30 Tess reports `search` at
   450 ms (A), and that it crashes (B). Ann fixes A on day 31. For ten days B is `open` and `release_at` is null,
   so Tess has no reason to reopen A. A minute before A's fix lapses, Ann marks B as its duplicate. The 900.00 is
   billable a minute later, and Tess then gets `not_fixed`, `duplicate` and `warranty_over`. Should the
   agency's marking give the client a whole period?
3. **The agency alone can end a defect that holds nothing up** (NOTES.md's second question). With no warranty, `login`
   fails (A), is fixed and closed, and fails again (B). Cy accepts with B open, so the agency still owes its fix.
   Dev marks B as a duplicate of A. Nobody can dispute B, reopen A or file again. The marking goes through under
   a warranty with no holdback too, where the client can file again until it ends.
4. **The agency alone can keep a complaint from the sponsors.** All reports with no requirement and no device
   count as repeats. Tess files "dark mode" (A), which she closes, and "deletes my data" (B), which is proposed as
   extra work. After acceptance, Dev marks B as a duplicate of A. Cy's dispute of B gets 409 `duplicate`, and with
   no warranty it can't be filed again.
5. **A change of unit takes a measurement out of the earlier warranty.** A second delivery restates `search` as
   0.3 s. On the first, 5000 ms gets `superseded` and 5 s gets `wrong_unit`, though both break both terms. It
   can be filed on the second, but that doesn't stop the first one's release.
6. **A tester gets around a ruling by naming any device.** Once `search` at 400 ms is ruled extra work, Tess's
   repeat gets `already_ruled`. With the device "-", it's a blocking defect and pauses the review again.
7. **The clock runs while the client can't log in.** A stranger filled a server of 200 MB, and it was restarted
   with 165 MB. Cy's login got 503, and the deadline stood. Tess, who was logged in, could still stop it. I
   couldn't block logins without the restart.
8. **A stranger can put anyone on a project.** Eve names Cy as a sponsor, and it's in his list. He can't leave
   without putting someone else in his place. If she adds and removes Tess, Tess's retry of an earlier write on
   another project gets 409 `already_done` in place of its reply. It isn't done twice.

The owner has already settled these, which behave as NOTES.md says: a former sponsor's signature counts, two
complaints can each be charged for the same work, an earlier delivery's defect doesn't pause the next review, a
filed defect isn't superseded, and a full server takes only one open blocking defect at a time.
