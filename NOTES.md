# Notes

## Open questions
None.

## Rules that must always hold
1. A marker with no connection to a fixed marker never receives a height.
2. Fixed heights never move.
3. A loop's error is the exact sum of its integer observations.
4. A fit is never published if its connected network has changed since it was calculated.
5. The heights that are published are the weighted least squares fit that I previewed, of just the
   observations that I left in. A local fit uses only those around my work, and holds the kept
   markers at exactly their published heights.
6. An edition is saved whole or not at all, and once it's confirmed it's never lost or rewritten,
   unless the data is cut short or replaced from outside.
7. Nobody sees my work until I commit it, and rolling back to a savepoint restores exactly the draft
   that I had then.
8. A rough run never stands in for a more precise run of its section in a longer loop.
9. No loop is listed twice, and every loop of the fit's observations can be put together from those
   listed.
10. My commit never reverses an exclusion or inclusion that was published after I gave mine.
11. A local fit never moves a published height that I didn't loosen or fix, and takes one away only
    if I cut it off.
12. Keeping a marker never fixes it, and never stands in for a connection to a fixed marker.
13. A plain fit of the same observations and fixed markers gives the same heights, whatever local
    editions came before.
14. A fit without a marker's hold gives just the heights, sigmas, residuals and scores that a plain
    fit would if that marker had never been fixed.
15. Fitting without a hold never changes my draft, and my next `FIT` or `FIT LOCAL` uses that hold
    again.
16. `COMMIT` never publishes a fit that I rolled back past.
17. After my work is refused for memory, nothing of mine is published until I send `CONTINUE` or
    `ABORT`.
18. A pause of under eight hours never costs me my draft, and nor does sending a campaign of up to
    16 MiB before I read.

## Other rules
- A committed hold is permanent, and every later fit uses it, apart from a `FIT WITHOUT` its marker.
  No command changes or releases it. If one was wrong, a surveyor can exclude its observations and
  use a new marker.
- A fit without a published hold can't be committed even if it puts the marker at just its fixed
  height, since it would be published as `fitted` and could move later. `stale`, `conflict` and
  `duplicate` are named before that refusal.
- Committing a fit without a draft's hold ends the draft as any commit does, and that hold goes with
  it. Its marker is published even if it has no observations, as `untied`.
- `not_fixed` is named before a conflict in the draft. A draft's hold that differs from one that a
  colleague has since published gets `ERR already_fixed`, even from a `FIT WITHOUT` that marker.
- `WITHOUT` is followed by a marker's name, so `FIT WITHOUT LOCAL` is about a marker named `LOCAL`.
- Failing loops don't stop a commit.
- A published marker that an exclusion cuts off from every fixed one loses its height. The preview
  shows that first.
- Anyone with a token may do everything, and nobody else may do anything. There are no quotas, so
  one surveyor can use all of the memory or all four places for fits.
- A network is connected by its included observations, even through fixed markers. Any edition
  that first publishes one of its markers, adds, excludes or includes an observation at one, or
  changes a height or a hold there, makes a fit stale, even if a later edition undoes that, or it's
  outside a local fit's reports.
- An observation's id is unique across all editions, and what it measured never changes. To correct
  one, exclude it and add another.
- Excluded observations and untied markers are committed too, so that a later campaign can use them.
- To review a published network, `INCLUDE` one of its observations or `LOOSEN` one of its markers,
  and `FIT`. Committing that readjusts any local work. A commit that would change nothing is
  refused.
- An excluded observation isn't a run, even if it's new. So a local fit lists its ends, but doesn't
  use its section or move them on its account.
- A `FIX` in the draft brings its marker's sections into a local fit, even if it repeats a published
  hold.
- A fixed or an untied marker may be loosened. A fixed one stays fixed, and its n still counts.
- Kept heights are the published, rounded ones. So a loosened marker can move by a micrometer with
  no new work, and that can be committed.
- An edition from `FIT LOCAL` is `local` even if it kept no marker. `LOCAL` has to be in capitals.
- An edition only counts as excluding or including an observation if it changed it, so a colleague's
  `INCLUDE` of one that was already included causes no conflict. A conflict is named before a
  `duplicate` or an `already_fixed`.
- Sending an `INCLUDE` or `EXCLUDE` again changes the draft only if an edition has changed that
  observation since it was last sent, even to agree with it. `COMMIT` then gets `ERR no_fit` until
  the next `FIT`.
- A fit can be committed, or a cursor opened on it, only while the draft is as it was when it was
  fitted. Rolling back to a savepoint that was set after the fit counts. An open cursor lasts
  through edits and rollbacks, until the next `FIT`, `COMMIT` or `ABORT`. Opening a name that's in
  use replaces that cursor.
- Heights and residuals are rounded to the nearest micrometer, however badly a loop fails. A half is
  rounded up, and so is anything within a millionth of it.
- Heights' sigmas come from the observations' own, and aren't scaled by `sigma0`.
- Each page of `MARKERS` is from the latest edition, so a commit between pages gives a mixed list.
- An observation has no score if less than a millionth of an error in it would show in its residual.
- A part with no fixed marker still gets loops, residuals and scores.
- After `ERR outcome_unknown`, or no reply to `COMMIT`, look at `EDITION` or `OBSERVATION`. Sending
  the commit or the campaign again can't publish it twice.
- A connection is closed if its first line isn't a valid `LOGIN`. That line has a minute to begin,
  and another to end. Later bad lines are only refused. A line may have 1,024 bytes.
- A shutdown ends every session, and waits up to ten seconds for replies to be read.
- A session may have 16 cursors and 1,000 savepoints, and make 200,000 edits while it has a
  savepoint.
- Four fits run at once. Another waits for up to two minutes, and then gets `ERR busy`.
- When memory is short, an edit, `SAVEPOINT`, `ROLLBACK`, `FIT`, `OPEN` or `FETCH` gets `ERR full`,
  and the draft is kept. A commit may get `ERR not_saved` or `ERR outcome_unknown`. If fits and
  commits together still reach the limit, the runtime may end a large session, and its draft is
  lost.
- A line is parsed first. So a malformed one never gets `ERR full`, and a `COMMIT` with a missing or
  malformed title gets `ERR bad_arguments` even when the session is incomplete.
- Sessions share the server's time and memory. So a slow reply, `ERR busy` or `ERR full` can show
  that others are at work, though not what's in their drafts.
