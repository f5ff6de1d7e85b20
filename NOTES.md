# Notes

## Open questions
- **For how long is a marker fixed?** The spec says that fixed heights never move, so a hold that's
  committed is permanent, and every later fit uses it. No command changes or releases it. If one
  was wrong, all that a surveyor can do is exclude its observations and use a new marker.
- **May an edition be committed while loops still fail?** The spec leaves doubtful readings to the
  surveyor, so it may.
- **What if an exclusion cuts a published marker off from every fixed one?** The spec says that it
  can't receive a height, so the edition withdraws the one that it had. The preview shows that first.
- **Who may use the server?** The spec doesn't say. Anyone with a token may do everything, and
  nobody else may do anything.

## Rules that must always hold
1. A marker with no connection to a fixed marker never receives a height.
2. Fixed heights never move.
3. A loop's error is the exact sum of its integer observations.
4. A fit is never published if its connected network has changed since it was calculated.
5. The heights that are published are the weighted least squares fit that I previewed, of just the
   observations that I left in.
6. An edition is saved whole or not at all, and once it's confirmed it's never lost or rewritten.
7. Nobody sees my work until I commit it, and rolling back to a savepoint restores exactly what I
   had then.
