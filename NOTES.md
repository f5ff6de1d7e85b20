# Notes

## Rules that must always hold
"I" is a surveyor. README.md explains the terms, and says which of these rules are proved.

1. **Connection.** A marker with no connection to a fixed marker never receives a height.
2. **Permanent holds.** Fixed heights never move. No command changes or releases a committed hold,
   and every later fit uses it, apart from a `FIT WITHOUT` its marker. That fit is never published,
   even if it puts the marker at just its fixed height.
3. **Exact loops.** A loop's error is the exact sum of its integer observations.
4. **Enough loops.** No loop is listed twice, and every loop of the fit's observations can be put
   together from those listed.
5. **Precise runs.** A rough run never stands in for a more precise run of its section in a longer
   loop.
6. **Least squares.** The heights that are published are the weighted least squares fit that I
   previewed, of just the observations that I left in. A plain fit of the same observations and
   fixed markers gives the same heights, whatever local editions came before.
7. **Kept markers.** A local fit uses only the observations around my work, and holds the kept
   markers at exactly their published heights. So it never moves a published height that I didn't
   loosen or fix, and takes one away only if I cut it off. Keeping a marker never fixes it, and
   never stands in for a connection to a fixed marker.
8. **A hold left out.** A fit without a marker's hold gives just the heights, sigmas, residuals and
   scores that a plain fit would if that marker had never been fixed. It never changes my draft, and
   my next `FIT` or `FIT LOCAL` uses that hold again.
9. **The last fit.** I can only commit my last fit, or open a cursor on it, while my draft is as it
   was when it was fitted, and never once I've rolled back past that fit. Rolling back to a
   savepoint that I set after the fit counts as having the same draft.
10. **Stale fits.** A fit is never published if its connected network has changed since it was
    calculated.
11. **Colleagues' decisions.** My commit never reverses an exclusion or inclusion that was published
    after I gave mine.
12. **Lasting editions.** An edition is saved whole or not at all, and once it's confirmed it's
    never lost or rewritten, unless the data is cut short or replaced from outside.
13. **Privacy.** Nobody sees my work until I commit it.
14. **Rollbacks.** Rolling back to a savepoint restores exactly the draft that I had then.
15. **No gaps.** After my work is refused for memory, nothing of mine is published until I send
    `CONTINUE` or `ABORT`.
16. **Pauses.** A pause of under eight hours never costs me my draft, and nor does sending a
    campaign of up to 16 MiB before I read.

## Other rules

### Connections and requests
- Anyone with a token may do everything, and nobody else may do anything.
- A connection is closed if its first line isn't a valid `LOGIN`. That line has a minute to begin,
  and another to end. Later bad lines are only refused, and a second `LOGIN` is an unknown command.
- A line may have 1,024 bytes. Commands, `LOCAL` and `WITHOUT` have to be in capitals, but a
  report's name needn't be. `FIT WITHOUT LOCAL` is about a marker named `LOCAL`.
- A line is parsed first, so `ERR bad_arguments` comes ahead of `ERR full` and `ERR incomplete`.
- A shutdown ends every session, and waits up to ten seconds for replies to be read.

### Drafts and cursors
- An observation's id is unique across all editions, and what it measured never changes. To correct
  one, exclude it and add another.
- Sending an `INCLUDE` or `EXCLUDE` again changes the draft only if an edition has changed that
  observation since it was last sent, even to agree with it.
- A session may have 16 cursors and 1,000 savepoints, and make 200,000 edits while it has a
  savepoint. A commit ends all of its savepoints, as `ABORT` does.
- An open cursor lasts through edits and rollbacks, until the next fit, commit or `ABORT`. Opening a
  name that's in use replaces that cursor.
- A fit that's refused leaves the last one and its cursors.

### Fits
- A network is connected by its included observations, even through fixed markers.
- To review a published network, `INCLUDE` one of its observations or `LOOSEN` one of its markers,
  and `FIT`.
- Heights and residuals are rounded to the nearest micrometer, however badly a loop fails. A half is
  rounded up, and so is anything within a millionth of it.
- Heights' sigmas come from the observations' own, and aren't scaled by `sigma0`.
- An observation has no score if less than a millionth of an error in it would show in its residual.
- A part with no fixed marker still gets loops, residuals and scores.
- A fit's refusals are named in the order `not_fixed`, `conflict`, `duplicate`, `already_fixed`. A
  draft's hold that differs from one that a colleague has since published gets that last one, even
  from a `FIT WITHOUT` its marker.
- An edition only counts as excluding or including an observation if it changed it, so a colleague's
  `INCLUDE` of one that was already included causes no conflict.

### Local fits
- An excluded observation isn't a run, even if it's new. So a local fit lists its ends, but doesn't
  use its section or move them on its account.
- A `FIX` in the draft brings its marker's sections into a local fit, even if it repeats a published
  hold.
- A fixed or an untied marker may be loosened, and its n still counts.
- Kept heights are the published, rounded ones. So a loosened marker can move by a micrometer with
  no new work, and that can be committed.
- An edition from `FIT LOCAL` is `local` even if it kept no marker.

### Commits and editions
- Failing loops don't stop a commit. One that would change nothing is refused.
- Excluded observations and untied markers are committed too, so that a later campaign can use them.
  That includes a marker that has nothing but a hold that was left out, which ends with the draft.
- A published marker that an exclusion cuts off from every fixed one loses its height.
- A fit is stale once an edition first publishes one of its network's markers, adds, excludes or
  includes an observation at one, or changes a height or a hold there, even if a later edition
  undoes that.
- `stale`, `conflict` and `duplicate` are named before the `already_fixed` of a fit without a
  published hold.
- If a committed hold was wrong, a surveyor can exclude its observations and use a new marker.
- After `ERR outcome_unknown`, or no reply to `COMMIT`, look at `EDITION` or `OBSERVATION`. Sending
  the commit or the campaign again can't publish it twice.
- A query names a missing edition before a missing marker or observation.
- Each page of `MARKERS` is from the latest edition, so a commit between pages gives a mixed list.
  The name that a page comes after needn't be a marker's.

### Sharing the server
- There are no quotas, so one surveyor can use all of the memory or all four places for fits. A slow
  reply, `ERR busy` or `ERR full` can show that others are at work, though not what's in their
  drafts.
- A fit waits for its turn for up to two minutes, and then gets `ERR busy`.
- When memory is short, just an edit, `SAVEPOINT`, `ROLLBACK`, `FIT`, `OPEN` or `FETCH` gets
  `ERR full`, and the draft is kept. A commit may get `ERR not_saved` or `ERR outcome_unknown`. If
  fits and commits together still reach the limit, the runtime may end a large session, and its
  draft is lost.
