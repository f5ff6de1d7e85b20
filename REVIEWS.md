# Reviews

## 2027-01-07, at 6486df1 (after `FIT WITHOUT`)
**No bug found.**

### What was tried, on the built server
- About 72,000 fits of all three sorts and 23,000 commits, by three sessions with savepoints and
  restarts, against a new model in exact fractions. Sigmas ran from 1 µm to 1 m, and rises to 10 km.
  Every height, sigma, residual, score, loop error, refusal and old edition agreed.
- Sixteen shapes of network with 100,000 to 200,000 observations, such as meshes, hubs and a
  building's floors. The slowest fit took 9 s. The largest commits, with the longest names, took 4 s.
- README.md's examples, odd names, bad and overlong lines, strangers, and 40 sessions committing to
  one marker at once.
- Kills during commits, a failing write, damaged data files, and a second server through a link.

### For the owner to decide
Each of these was seen, and could hurt a user. Each is either deliberate or the way that the server
library works. The examples begin with the base edition in the cases of the `FIT WITHOUT` ticket.

1. **A wrong fixed height can't be corrected once it's published.** After `FIT WITHOUT D`, `COMMIT x`
   gets `ERR already_fixed D`. The ticket says that it publishes, and SPEC.md says that fixed heights
   never move. This is the open question in NOTES.md.
2. **A rollback restores the draft, but not the fit.** Send `OBS fg F G 100000 500`, `FIX G 2650000`,
   `FIT WITHOUT G`, `SAVEPOINT s`, `FIT`, `ROLLBACK s` and `COMMIT x`. G is now fixed for good at the
   wrong height, and `STATUS` had only said `fitted=yes`. In the same way, a plain fit is published
   after a rollback to where there was a local one. `COMMIT` is meant to publish the last fit, but
   rule 7's "exactly what I had then" reads as more. Should a savepoint keep its fit, or `STATUS`
   name the sort?
3. **Old editions stay in memory, and in the end stop new work.** With `STET_MEMORY` at 512 MiB and a
   line of 50,000 sections, add one run to its first section, `FIT` and `COMMIT`, over and over. Each
   edition takes about 1 MB. From about the 220th, `FIT` begins to get `ERR full`, and after a restart
   it does so again within a few editions. README.md's limits don't mention this.
4. **Two kinds of outside damage lose confirmed editions,** despite rule 6.
   - After 40 editions of a 1,000-section line and a `kill -9`, the store's larger file was cut in
     half. The server started at edition 23, logged that it had removed a torn end, and gave the
     number 24 out again. After a clean stop, a file that was cut short was refused with exit code 4.
   - With the server running, the data folder was moved aside and a copy put in its place. A `COMMIT`
     just afterward got `OK 2`, but a restart had only edition 1. Two seconds after the swap, commits
     got `ERR not_saved`.
5. **A stall of a minute loses the draft,** though NOTES.md only gives eight silent hours. The
   connection is closed 60 s after half a line, or once replies have backed up unread for 60 s, as
   they would behind a pager. That was seen with 400 `MARKERS` requests of 1,000 rows each.
6. **`failing=0` can hide a bad section between two fixed markers.** On an empty server, fix M00 to
   M15 at 0, and join them in a ring with rises of 0 and sigmas of 500. A rise of 5000 from M00 to M01
   gives `failing=1`, but the same from M14 to M15 gives `failing=0`. `SUSPECTS` finds both, and
   README.md warns that only the listed loops are judged.
7. **One surveyor can take all of the memory or all four places for fits,** as NOTES.md says. Only
   the memory was tried, in 3.
