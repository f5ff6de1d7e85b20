# Reviews

## 2027-01-07, at 6486df1 (after `FIT WITHOUT`)
**No bug found.**

### What was tried, on the built server
- About 72,000 fits of all three sorts and 23,000 commits, by three sessions with savepoints and
  restarts, against a new model in exact fractions. Sigmas ran from 1 µm to 1 m, and rises to 10 km.
  Every height, sigma, residual, score, loop error, refusal and old edition agreed.
- Sixteen shapes of network with 100,000 to 200,000 observations, such as meshes, hubs and a
  building's floors. The slowest fit took 9 s. The largest commits, with the longest names, took 4 s.
- README.md's examples, odd names, bad and overlong lines, strangers, and 40 sessions committing to
  one marker at once.
- Kills during commits, a failing write, damaged data files, and a second server through a link.

### For the owner to decide
Each of these was seen, and could hurt a user. Each is either deliberate or the way that the server
library works. The examples begin with the base edition in the cases of the `FIT WITHOUT` ticket.

1. **A wrong fixed height can't be corrected once it's published.** After `FIT WITHOUT D`, `COMMIT x`
   gets `ERR already_fixed D`. The ticket says that it publishes, and SPEC.md says that fixed heights
   never move. This is the open question in NOTES.md.
2. **A rollback restores the draft, but not the fit.** Send `OBS fg F G 100000 500`, `FIX G 2650000`,
   `FIT WITHOUT G`, `SAVEPOINT s`, `FIT`, `ROLLBACK s` and `COMMIT x`. G is now fixed for good at the
   wrong height, and `STATUS` had only said `fitted=yes`. In the same way, a plain fit is published
   after a rollback to where there was a local one. `COMMIT` is meant to publish the last fit, but
   rule 7's "exactly what I had then" reads as more. Should a savepoint keep its fit, or `STATUS`
   name the sort?
3. **Old editions stay in memory, and in the end stop new work.** With `STET_MEMORY` at 512 MiB and a
   line of 50,000 sections, add one run to its first section, `FIT` and `COMMIT`, over and over. Each
   edition takes about 1 MB. From about the 220th, `FIT` begins to get `ERR full`, and after a restart
   it does so again within a few editions. README.md's limits don't mention this.
4. **Two kinds of outside damage lose confirmed editions,** despite rule 6.
   - After 40 editions of a 1,000-section line and a `kill -9`, the store's larger file was cut in
     half. The server started at edition 23, logged that it had removed a torn end, and gave the
     number 24 out again. After a clean stop, a file that was cut short was refused with exit code 4.
   - With the server running, the data folder was moved aside and a copy put in its place. A `COMMIT`
     just afterward got `OK 2`, but a restart had only edition 1. Two seconds after the swap, commits
     got `ERR not_saved`.
5. **A stall of a minute loses the draft,** though NOTES.md only gives eight silent hours. The
   connection is closed 60 s after half a line, or once replies have backed up unread for 60 s, as
   they would behind a pager. That was seen with 400 `MARKERS` requests of 1,000 rows each.
6. **`failing=0` can hide a bad section between two fixed markers.** On an empty server, fix M00 to
   M15 at 0, and join them in a ring with rises of 0 and sigmas of 500. A rise of 5000 from M00 to M01
   gives `failing=1`, but the same from M14 to M15 gives `failing=0`. `SUSPECTS` finds both, and
   README.md warns that only the listed loops are judged.
7. **One surveyor can take all of the memory or all four places for fits,** as NOTES.md says. Only
   the memory was tried, in 3.

## 2027-01-07, at 94f98ab (a second look)
**Two bugs found.** One loses a draft, and the other is a micrometer of rounding.

### Bugs
1. **When memory is short, a campaign that's sent before its replies are read hangs, and the draft
   is lost.**
   - *Input.* Start with `STET_MEMORY=200M`. The campaign is 99,000 lines of
     `OBS s<i> M<i> M<i+1> 1000000 500`, with each number padded to 31 digits, which makes 11.4 MB.
     On connection 1, send `FIX A 0`. Load the campaign on other connections, and leave them open,
     until one gets `ERR full` (the fifth does). Then send it on connection 1 in one blocking write,
     such as Python's `sendall`, and read the replies afterward.
   - *Right answer.* 99,000 replies of `ERR full`, and `STATUS` still has `holds=1`. README.md says
     "You may send up to 16 MiB of requests without reading", and NOTES.md says that when memory is
     short, an edit gets `ERR full` "and the draft is kept". No fit or commit was running.
   - *What it did.* The write blocked for 61 s, and then the server closed the connection, logging
     that the peer "didn't read anything". About 43,000 replies arrived, and the draft was gone.
     That happened in all five tries, at 200M and at 1G.
   - The same client works when there's memory to spare. On the full server, so did a client that
     reads as it sends, and a campaign of 6.6 MB. This isn't item 5 of the last review, since here
     it's the server that stalls, and the client is within its allowance.
2. **Minor: a half is sometimes rounded down, if a line fails by a very large amount.**
   - *Input.* On an empty server, send `FIX M0000 0`, `FIX M3000 1000000500`, and
     `OBS s<i> M<i> M<i+1> 0 500` for i from 0 to 2999, with four digits in each marker. Then `FIT`.
   - *Right answer.* M1801 is at exactly 600333633.5, so it should get 600333634. NOTES.md says that
     a half is rounded up.
   - *What it did.* It gave 600333633, and published that on `COMMIT`. In all, 55 heights were 1 µm
     low. Then `OBS spur M1500 Z 5 500` and `FIT` gave `moves=294`, though a spur moves nothing, so
     only Z should be listed.
   - Thirty such sections are enough if the end is fixed at 9000000015: M0015 gets 4500000007 for
     4500000007.5. A line of 90,000 showed it with an error of 100 m, and none did with 20 m or less.

### What else was tried, on the built server
- Lines of up to 90,000 sections, single and double run, against their exact heights.
- Local fits that relevel or loosen most of a network, and `FIT WITHOUT` among thousands of holds, on
  eleven shapes of about 100,000 observations, with names in order and shuffled. Each local fit took
  under a second.
- Commits that land during a large fit, 24 large commits at once, and 70,000 editions read back
  after a kill.
- Data saved by the build from before local fits, which reads as it did. That build refuses to start
  on newer data, and leaves it whole.
- Clients that half close, or vanish during a fit or a commit, SIGTERM during those, strangers who
  take every connection, one core, and 600 sessions that come and go without a leak.
- Fits over their memory limit, four large fits at once in 512 MiB to 8 GiB, and ten sessions that
  fit and commit at once in 200 MiB. None of those lost a session or a confirmed edition.

Not tried: eight silent hours, and a fit that reaches two minutes of CPU.

### For the owner to decide
The last review's seven items are still open. These were also seen.

1. **Fits go on after their connections have closed, even those still waiting for a place.** Eight
   clients sent `FIT` and hung up, on a network that takes 80 s (ten grids of 80 by 80, stacked and
   joined at every marker). A colleague's fit of one marker got `ERR busy` after two minutes, and
   waited 88 s more on its second try. So a surveyor who gives up and tries again makes it worse.
2. **A campaign can be published with gaps.** While others' work takes memory for a moment, some
   `OBS` lines get `ERR full` and later ones get `OK`. `FIT` and `COMMIT` then succeed on what's left.
   That was common with ten busy sessions in 400 MiB. README.md does say to read the replies before
   you commit, but a file piped through `nc` that ends with `COMMIT` doesn't.
