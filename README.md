# Height network adjustment sessions

This is a server for a mapping agency that publishes the heights of permanent markers. Surveyors
measure the differences in height between markers, and those measurements never agree perfectly. The
server finds the heights that agree with them best, points out the measurements that look wrong, and
shows what would change before anything is published.

## Terms
- An **observation** is one measurement of the **rise** from one marker to another. Its **sigma** is
  its standard deviation. A **campaign** is a batch of new observations.
- A **section** is a pair of markers that included observations join directly, in either direction.
  Each of those observations is a **run** of that section.
- A **hold** says that a marker is **fixed** at a trusted height. A marker that no chain of
  observations connects to a fixed one is **untied**, and has no height.
- A **fit** works out the other heights by weighted least squares.
- A **loop** is a chain of observations, its **legs**, that ends where it began, so its rises should
  add up to 0. It **fails** if they miss that by more than the sigmas allow.
- A **session** is one surveyor's connection. Its **draft** is their private work: new observations,
  holds, and decisions to exclude an observation from fits or to include it again.
- A commit publishes a draft and its fit as a numbered **edition**. Every edition can still be read
  after later ones. A fit is **stale** once another edition has changed its network.

## Running the server
Build the server, and start it with a folder for its data.

    stet build
    TOKENS=ann:a-long-random-secret tmp/main --listen 127.0.0.1:7000 --data data

It prints `listening on 127.0.0.1:7000` when it's ready. `TOKENS` is a comma-separated list of
surveyors and their tokens. The protocol is lines of text over TCP, with no encryption, so keep it
on a trusted network or behind a tunnel.

A first start also prints two warnings. You can ignore both while you try the server out.
- **The data folder has no store,** so the server makes an empty one. From then on, start it with
  `DATA_THERE=1`. It will then refuse to start if its data is missing, as after a mistyped path.
- **The server doesn't know of any backup,** which it says at every start. `stet deploy backup`
  writes a tool that copies a running store. Set `BACKUP_SENT` to the folder where that tool leaves
  its receipt, or to `none` if this data needs no backup.

## A session
Connect with a tool such as `nc 127.0.0.1 7000`, and type what follows each `>`. The other lines are
the replies. All lengths are whole micrometers. The three examples go on from one another, and only
an edition's time will differ for you.

This one fixes marker A at 50 m and loads six observations, of which `ad` was misread by a
centimeter. The fit's reports, which are read through named cursors, point to it. So the surveyor
excludes it, fits again and publishes the first edition.

    > LOGIN a-long-random-secret
    OK ann
    > FIX A 50000000
    OK
    > OBS ab A B 1000300 500
    OK
    > OBS bc B C 500300 500
    OK
    > OBS ca C A -1499700 500
    OK
    > OBS bd B D 700000 500
    OK
    > OBS dc D C -200000 500
    OK
    > OBS ad A D 1710000 500
    OK
    > FIT
    OK markers=4 observations=6 untied=0 loops=3 failing=1 suspects=5 moves=4 sigma0=8.19
    > OPEN l LOOPS
    OK 3
    > FETCH l 1
    OK 1
    fails -9700 2598 B B +bd -ad +ab
    > OPEN s SUSPECTS
    OK 5
    > FETCH s 2
    OK 2
    ad A D -5000 14.14
    ca C A -2800 7.92
    > SAVEPOINT before
    OK
    > EXCLUDE ad
    OK
    > FIT
    OK markers=4 observations=5 untied=0 loops=2 failing=0 suspects=0 moves=4 sigma0=0.73
    > COMMIT spring-2027
    OK 1
    > HEIGHT D
    OK 51700000 fitted 1

A later campaign is fitted together with what's published:

    > OBS ab2 A B 1001300 500
    OK
    > FIT
    OK markers=4 observations=6 untied=0 loops=3 failing=0 suspects=0 moves=3 sigma0=1.32
    > OPEN m MOVES
    OK 3
    > FETCH m 1
    OK 1
    B 51000000 51000500 500
    > ABORT
    OK

## A local fit
`FIT` readjusts the whole connected network, so even a small job can move most of its heights a
little. `FIT LOCAL` fits new work to the published heights, and moves only those that you loosen or
fix. Here a new line runs from B to D, first with both of them kept, and then with D loosened.

    > OBS bn B N 200000 500
    OK
    > OBS nd N D 501000 500
    OK
    > FIT LOCAL
    OK markers=3 observations=2 untied=0 loops=1 failing=0 suspects=0 moves=1 sigma0=1.41
    > OPEN h HEIGHTS
    OK 3
    > FETCH h 3
    OK 3
    B 51000000 0 kept
    D 51700000 0 kept
    N 51199500 354 fitted
    > LOOSEN D
    OK
    > FIT LOCAL
    OK markers=4 observations=4 untied=0 loops=2 failing=0 suspects=0 moves=2 sigma0=0.89
    > OPEN m MOVES
    OK 2
    > FETCH m 2
    OK 2
    D 51700000 51700200 200
    N none 51199600 none
    > COMMIT new-line
    OK 2
    > EDITION
    OK 2 new-line 2027-04-12T09:30:00.212Z ann local

**Choose `FIT LOCAL`** for a new line, a replaced marker or one that has sunk, when maps and plans
already quote the heights around it. **Choose `FIT`** for a first campaign, after a large releveling
or a new fixed marker, or whenever you want the best heights and can accept that all of them may
move. It keeps no markers, so it readjusts earlier local work as if that had never been local.

- A marker is **kept** if it has a published height, isn't fixed or loosened, and is still connected
  to a fixed marker once the draft is applied. Kept and fixed markers are **held**. A marker that's
  cut off loses its height. A kept one is still published as `fitted`.
- The fit uses every run of each section that has a run in the draft (new, or named by `INCLUDE`),
  an end that isn't held, or an end with a hold in the draft. Its counts and reports cover just
  those observations, their ends, and the markers that the draft mentions.
- Kept markers count as fixed ones do for lines, residuals, scores and sigmas. So a failing line may
  mean that a kept height is wrong, and a new marker's sigma leaves out theirs.
- A kept marker holds a loosened neighbor back, even from the end of a spur. If a marker has sunk,
  exclude its old observations too.
- An edition that touches any part of the connected network makes the fit stale, even outside its
  reports.

## Checking a fixed marker
If a fixed marker is wrong, `SUSPECTS` blames the good observations that lead to it.
`FIT WITHOUT marker` leaves out that one hold, and so shows where the leveling puts the marker. Here
a new benchmark E is said to be at 52 m, but the leveling puts it 50 mm lower.

    > OBS ce C E 450000 500
    OK
    > OBS de D E 249800 500
    OK
    > FIX E 52000000
    OK
    > FIT
    OK markers=6 observations=9 untied=0 loops=5 failing=1 suspects=9 moves=5 sigma0=42.41
    > FIT WITHOUT E
    OK markers=6 observations=9 untied=0 loops=4 failing=0 suspects=0 moves=4 sigma0=0.81
    > OPEN h HEIGHTS
    OK 6
    > FETCH h 5
    OK 5
    A 50000000 0 fixed
    B 50999956 391 fitted
    C 51500044 391 fitted
    D 51700200 456 fitted
    E 51950022 527 fitted
    > COMMIT benchmark
    OK 3
    > HEIGHT E
    OK 51950022 fitted 3

- It's a plain fit, just as if that marker had never been fixed. The hold may be in the draft, in an
  edition or in both, and a marker that has none gets `ERR not_fixed marker`.
- It covers the marker's connected network as well as the draft's, so you can check a published
  marker with an empty draft. `MOVES` then shows how far out it is, and what that does to its
  neighbors. If it was its network's only fixed marker, they're all untied.
- Your draft stays as it is, and the next `FIT` or `FIT LOCAL` uses the hold again.
- If the hold is only in your draft, `COMMIT` publishes the fit as you previewed it, without the
  hold. **If an edition has fixed the marker, the fit is only a preview,** and `COMMIT` gets
  `ERR already_fixed marker`, since a fixed height never moves.

## Commands
Each request is one line, and gets `OK …` or `ERR reason [name]`. src/refusal.stet explains the
reasons. A listing is `OK n` and then n rows. You may send up to 16 MiB of requests without reading,
even while memory is short. Only `ERR full` stops a later `COMMIT` (see Limits), so read the replies
to a campaign before you commit it.

| Command | What it does |
|-|-|
| `LOGIN token` | Has to come first. The session and its private draft last as long as the connection. |
| `OBS id from to rise sigma` | Adds an observation that `to` is `rise` above `from`. Its weight is 1/sigma². |
| `FIX marker height` | Holds a marker fixed. **Once that's committed, it's permanent.** |
| `EXCLUDE id`, `INCLUDE id` | Leaves a new or published observation out of fits, or puts it back. |
| `LOOSEN marker [n]` | Lets a local fit move a published marker, and all within n sections of it (0 to 1,000, and 0 if left out). Sending it again replaces n. It's never published. |
| `DROP id`, `FREE marker`, `TIGHTEN marker` | Takes an observation, a hold or that marker's own `LOOSEN` out of the draft. |
| `SAVEPOINT name`, `ROLLBACK name`, `RELEASE name` | As in SQL. `ROLLBACK` also forgets a fit from after its savepoint, and doesn't bring back an earlier one, so fit again. |
| `STATUS`, `ABORT` | Counts what's in the draft, or starts the session afresh. `loosened=` is only there while the draft has a `LOOSEN`. |
| `CONTINUE` | Says that you've seen your `ERR full`s, so that you can commit again. It always gets `OK`, and changes nothing else. |
| `FIT` | Fits the markers that the draft mentions, and all that's connected to them. See below for `ERR conflict`. |
| `FIT LOCAL` | Fits the same network locally, with the same reply, refusals and limits. |
| `FIT WITHOUT marker` | A plain fit that leaves out that fixed marker's hold, and covers its network too. |
| `OPEN cursor report` | Opens a cursor on the fit, and gives its number of rows. |
| `FETCH cursor n`, `CLOSE cursor` | Lists the next n rows, up to 1,000, or closes the cursor. |
| `COMMIT title` | Publishes the draft and its last fit, of any sort, as one edition, and gives its number. After `ERR stale`, fit again, and review that. |
| `HEIGHT marker [edition]` | Gives `height kind edition`, where that edition is the last to have touched the marker. |
| `OBSERVATION id [edition]` | Gives `from to rise sigma included\|excluded edition`. |
| `EDITION [number]` | Gives `number title time surveyor`, and then `local` if it came from a local fit. |
| `MARKERS [after]` | Lists up to 1,000 published markers by name, as `marker height kind edition`. |

| Report | Each row | Order |
|-|-|-|
| `LOOPS` | `fails\|closes error tolerance start end ±id …` | Worst first, by error over tolerance |
| `SUSPECTS` | `id from to residual score`, for scores over 3 | Worst first |
| `MOVES` | `marker published proposed shift` | Lost heights, then the largest shifts, then new heights |
| `RESIDUALS` | `id from to residual score` | By id |
| `HEIGHTS` | `marker height sigma kind` | By name |

- A kind is `fixed`, `fitted` or `untied`, or `kept` in a local fit's `HEIGHTS`. A value that
  doesn't exist, such as an untied marker's height, is `none`.
- `LOOSEN` counts sections at each fit, by the shortest way along included observations, the draft's
  too. The way may pass through fixed markers, which stay fixed.
- A loop's error is the sum of its rises, with those marked `-` subtracted. Its tolerance is three
  standard deviations. If its start and end differ, it's a line between two held markers, and the
  difference of their heights is subtracted too.
- A section's runs, whether they're published or in the draft, are ranked by sigma, smallest first,
  and then by id. Each run but the first has a loop of two legs, with the run ranked just before it.
  Every other loop or line uses only first runs.
- The listed loops are short ones from which all others can be put together. **Only those are
  judged,** so `failing=0` doesn't mean that every loop closes. A grid's boundary may not be listed,
  and nor may a loop of precise work that shares no sections with the rough work beside it. Look at
  `SUSPECTS` and `sigma0` too.
- A residual is the fitted rise minus the observed one, and its score is how many of its own
  standard deviations that is. One blunder raises its neighbors' scores too, so exclude just the
  worst and fit again. `sigma0` is near 1 when the errors are as large as the sigmas said.

`FIT` gets `ERR conflict id` if the draft excludes or includes a published observation, an edition
has changed it since you sent that command, and it's now the other way. `DROP id` accepts your
colleague's decision. Sending `EXCLUDE` or `INCLUDE` again makes yours anew, and rolling back past
that brings the conflict back.

## Limits
A name or an id has up to 32 letters, digits and `-_./`. A rise or a fixed height is within 10 km of
0, and a sigma is from 1 µm to 1 m. A draft holds 100,000 observations, holds and `LOOSEN`s in all.
A fit's connected network may have 200,000 observations and as many markers, even if the fit is
local. At that size, a long line is fitted in about a second and a square grid in about ten. A local
fit is usually quicker, and takes up to about a third longer if nearly everything is loosened.
`FIT WITHOUT` takes as long as a plain fit with the other holds. A fit that needs over two minutes
of CPU or 1 GiB is refused.

After `LOGIN`, a connection is closed once it has paused for eight hours, whether that's between
requests, halfway through a line or with replies unread. Requests that are sent behind unread
replies wait in an unnamed file in the data folder, of up to 16 MiB for each connection. If that
can't be written they wait in memory, and if that's short too, the client's write waits for memory,
which counts as a pause.

Work gets `ERR full` while three fifths of the server's memory is in use. That's the machine's or
the container's memory, unless `STET_MEMORY` is set. Four of the largest fits at once need 8 GB.

Once an edit, a `SAVEPOINT`, a `ROLLBACK` or a fit has got `ERR full`, every `COMMIT` on that
connection gets `ERR incomplete`, ahead of its other refusals, until you send `CONTINUE` or `ABORT`.
So send what was refused again, fit, and then `CONTINUE`. A cursor's `ERR full` doesn't count.

- **Old editions stay in memory,** and a restart loads them again. One that moves 50,000 markers
  takes about 1 MB. In the end they leave no room for work, until the server is given more memory.
- **A fit runs on after its connection closes,** even one that's still waiting for its turn. Only
  four run at once, so slow ones that were abandoned can get a colleague `ERR busy`.
- **Editions can be lost if the data is cut short or replaced from outside.** After a crash, a file
  that was cut short looks like a torn write, so the server starts without the later editions and
  gives their numbers out again. Stop the server before you move or replace its folder.

## How sure it is
The proofs cover which markers get heights, the loops' errors and what a commit may change. **That a
fitted height is the least squares one is only tested.** To run every proof and test, use
`stet prove --thorough` and then `stet test --thorough --scripts`.

### The rules that must always hold
NOTES.md gives each rule in full, under the same number. A † marks a proof that takes one more thing
on trust, which is explained below. "The model" is a slow, plain version of the rules, which fits
and commits are compared with while two surveyors work at random.

1. **A marker with no connection to a fixed one has no height: proved.** In a fit, a marker gets a
   height just when a chain of observations connects it to a fixed marker. Each published height
   stays connected through every commit. †
2. **Fixed heights never move: proved.** A fit gives a fixed marker exactly the height that it's
   held at, and no change to the saved data moves or releases one. A `FIT WITHOUT` can't be
   committed if an edition has fixed its marker.
3. **A loop's error is an exact sum: proved.** For a line, the difference of its held heights is
   subtracted. Tolerances and verdicts are only tested, against the model.
4. **There are just enough loops: partly proved.** It's proved that no loop is found twice, or can
   be put together from the others. That there are enough of them is only tested, against the model.
5. **A rough run never stands in for a precise one: proved.** A line, or a loop of more than two
   legs, uses only runs that have their section's smallest sigma. That ties go by id, and which runs
   are paired in the loops of two legs, are only tested.
6. **What's published is the least squares fit that was previewed: partly proved.**
   - It's proved that a fit's network is the markers that the draft or `FIT WITHOUT` mentions and
     all that's connected to them, and no others. A plain fit uses each of their observations once,
     leaves out just the excluded ones, and holds just the fixed markers.
   - It's proved that `MOVES` has a row for just those markers whose published height would change,
     and that a commit writes all of the fit's heights and the draft's observations and exclusions,
     and changes no other marker or observation. Afterward, the observations that are included at
     the network's markers are exactly those that a plain fit used, or a local fit chose from. †
   - It's only tested that the heights are the least squares ones, that the preview's figures are
     what's published, and that local editions make no difference to a later plain fit.
7. **A local fit leaves kept heights alone: proved.** It keeps just the markers, and uses just the
   observations, that "A local fit" says, and gives each kept marker its published height. Its
   commit only moves a published height if the draft loosened or fixed the marker, only takes one
   away if the marker is cut off, and fixes no marker but those that the draft holds. † That its
   reports are those of a plain fit with the kept markers fixed, and that `HEIGHTS` lists the right
   markers, are only tested.
8. **A hold that's left out has no effect on that fit: partly proved.** It's proved that the fit
   holds all of its network's fixed markers but that one, that no fit changes the draft, and that
   committing it never fixes that marker. That its figures are those of a server where the marker
   was never fixed is only tested.
9. **Only the last fit can be committed: partly proved.** It's proved that `COMMIT` publishes a fit
   of your draft as it is now. It's only tested that this is your last fit, of the sort that you
   asked for, and not one that you rolled back past, and that a cursor shows that same fit.
10. **A stale fit is never published: proved.** A commit only succeeds if all the markers of the
    fit's network, their holds and every observation that touches them are as they were when the fit
    was calculated. †
11. **A commit never reverses a colleague's later decision: proved.** It only excludes or includes a
    published observation if no edition has changed that observation since you sent your `EXCLUDE`
    or `INCLUDE`. That `FIT` gets `ERR conflict` just when it should is only tested.
12. **An edition is saved whole, and never lost or rewritten: partly proved.** It's proved that no
    change alters a measurement or rewrites an earlier edition's records. That an old edition reads
    as it did, and that editions outlast crashes, power failures and a bad disk, are only tested.
13. **Nobody sees your work until you commit it: partly proved.** It's proved that no request but
    `COMMIT` writes to the store, and that this commits only its own session's draft. The compiler
    checks that a request uses no port but the store, the queue of fits, tasks, the clock, the log
    and random numbers. That no reply depends on another session's work is only tested, without
    comparing timing or filling the server.
14. **A rollback restores exactly the draft that there was at its savepoint: proved.**
15. **Nothing is published after work is refused for memory: proved.** Once an edit, a `SAVEPOINT`,
    a `ROLLBACK` or a fit has got `ERR full`, the session commits nothing until `CONTINUE` or
    `ABORT`. That nothing else has this effect, and that either of those ends it, are only tested.
16. **A pause or a large campaign never costs you your draft: only tested.** Eight hours are only
    simulated, and slow/pause.py waits for 75 s. test/memory.py fills a small server, and then sends
    it the largest campaigns before reading.

### What the proofs take on trust
- They trust the store's tables and index, and that it saves a change whole or not at all.
- † These also trust that nothing but other commits changes the saved data between a fit and its
  commit. Nothing checks, as the server starts or runs, that saved heights are still connected.
- Reading a request, passing it to the right part of the session and writing its reply are only
  tested. The proofs say nothing of a request that panics, or runs out of time or memory.

### Beyond those rules
It's also **proved** that:
- A refused edit, savepoint or cursor command leaves the draft, the fit and the cursors alone.
- An edition that changes a marker, or an observation at it, counts as having touched that marker.
- After a commit, the draft's holds are fixed, apart from one that was left out. †
- Once a commit reaches the store, it's refused exactly when a later edition has touched one of the
  network's markers, it would reuse an id, reverse a later decision, move a fixed height or release
  one, or it would change nothing. † The store may still fail to save it.

Some things are **checked at run time.** Each loop's legs have to join end to end. A fit's heights
are refined until none moves by a ten-millionth of a micrometer, and a fit that never got there
would get `ERR internal_error`. Every save checks that it moves no fixed height, alters no
measurement, rewrites no edition and marks what it touches, though those are proved too.

The rest is **only tested,** including sign-in, races between sessions, sigmas and scores, and that:
- A fit isn't refused without cause, and a cursor gives each row once.
- Halves go up in heights and residuals, up to the largest sizes, errors and ratios of sigmas.
  Sigmas and scores aren't refined, so one that's just at a half may be rounded either way.
- A fit's work grows in step with repeated runs between the same benchmarks, and `LOOSEN`s that
  overlap add little to it.

## The code
The program's modules are in src/.
- **main**, **talk** and **protocol** start the server, serve a connection and parse its lines.
  **memory** says when the server is too full for more work, and a table in **talk** says what then
  becomes of each request. **survey** has the values that surveyors send, and **refusal** has the
  reasons for refusing them.
- **wire** reads and writes for a session. Its **backlog** holds what's sent ahead, and its
  **inbox** cuts that into lines.
- **session** and **draft** hold a surveyor's private work, and **reports** has the cursors.
- **proposal** runs a fit: **scope** gathers its **network**, **local** narrows that for a local
  fit, and **fit** combines **forest** (ties and provisional heights), **solver**, **ordering** and
  **refining** (least squares), and **loops**.
- **publishing** commits it to **state**, which has the stored tables and their rules, and
  **queries** reads those. **ties** proves that a commit leaves every height connected.

A module's own tests are beside it, in a .tests file of the same name. The others are these:
- src/scenes/ runs the whole server on a simulated network, disk and clock, with a file for each
  subject. src/main.tests has their helpers.
- src/model.tests is the model, and src/publishing.tests compares the program with it.
- test/largest.py and test/memory.py run the built server with the largest networks and with too
  little memory. slow/pause.py is run by hand. All three use test/harness.py.
