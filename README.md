# Height network adjustment sessions

A survey server that fits new leveling observations into a network of markers, finds the loops that
fail to close, and previews the changes to published heights before they're committed.

    stet build
    TOKENS=ann:a-long-random-secret tmp/main --listen 127.0.0.1:7000 --data data

`TOKENS` is a comma-separated list of surveyors and their tokens. The protocol is lines of text over
TCP, with no encryption, so keep it on a trusted network or behind a tunnel.

## A session
Connect with a tool such as `nc 127.0.0.1 7000`, and type the lines that begin with `>`. All lengths
are whole micrometers. Here `ad` was misread by a centimeter.

    > LOGIN a-long-random-secret
    OK ann
    > FIX A 50000000
    OK
    > OBS ab A B 1000300 500
    OK
    > OBS bc B C 500300 500
    OK
    > OBS ca C A -1499700 500
    OK
    > OBS bd B D 700000 500
    OK
    > OBS dc D C -200000 500
    OK
    > OBS ad A D 1710000 500
    OK
    > FIT
    OK markers=4 observations=6 untied=0 loops=3 failing=1 suspects=5 moves=4 sigma0=8.19
    > OPEN l LOOPS
    OK 3
    > FETCH l 1
    OK 1
    fails -9700 2598 B B +bd -ad +ab
    > OPEN s SUSPECTS
    OK 5
    > FETCH s 2
    OK 2
    ad A D -5000 14.14
    ca C A -2800 7.92
    > SAVEPOINT before
    OK
    > EXCLUDE ad
    OK
    > FIT
    OK markers=4 observations=5 untied=0 loops=2 failing=0 suspects=0 moves=4 sigma0=0.73
    > COMMIT spring-2027
    OK 1
    > HEIGHT D
    OK 51700000 fitted 1

A later campaign is fitted together with what's published:

    > OBS ab2 A B 1001300 500
    OK
    > FIT
    OK markers=4 observations=6 untied=0 loops=3 failing=0 suspects=0 moves=3 sigma0=1.32
    > OPEN m MOVES
    OK 3
    > FETCH m 1
    OK 1
    B 51000000 51000500 500
    > ABORT
    OK

## Commands
Each request is one line, and gets `OK …` or `ERR reason [name]`. src/refusal.stet explains the
reasons. A listing is `OK n` and then n rows. You may send up to 16 MiB of requests without reading,
but each stands alone, so read the replies to a campaign before you commit it.

| Command | What it does |
|-|-|
| `LOGIN token` | Has to come first. The session and its private draft last as long as the connection. |
| `OBS id from to rise sigma` | Adds an observation that `to` is `rise` above `from`. Its weight is 1/sigma². |
| `FIX marker height` | Holds a marker fixed. **Once that's committed, it's permanent.** |
| `EXCLUDE id`, `INCLUDE id` | Leaves a new or published observation out of fits, or puts it back. |
| `DROP id`, `FREE marker` | Takes an observation or a hold out of the draft. |
| `SAVEPOINT name`, `ROLLBACK name`, `RELEASE name` | As in SQL. |
| `STATUS`, `ABORT` | Counts what's in the draft, or starts the session afresh. |
| `FIT` | Fits the markers that the draft mentions, and all that's connected to them. See below for `ERR conflict`. |
| `OPEN cursor report` | Opens a cursor on the fit, and gives its number of rows. |
| `FETCH cursor n`, `CLOSE cursor` | Lists the next n rows, up to 1,000, or closes the cursor. |
| `COMMIT title` | Publishes the draft and its fit as one edition, and gives its number. After `ERR stale`, send `FIT` again, and review that. |
| `HEIGHT marker [edition]` | Gives `height kind edition`, where that edition is the last to have touched the marker. |
| `OBSERVATION id [edition]` | Gives `from to rise sigma included\|excluded edition`. |
| `EDITION [number]` | Gives `number title time surveyor`. |
| `MARKERS [after]` | Lists up to 1,000 published markers by name, as `marker height kind edition`. |

| Report | Each row | Order |
|-|-|-|
| `LOOPS` | `fails\|closes error tolerance start end ±id …` | Worst first, by error over tolerance |
| `SUSPECTS` | `id from to residual score`, for scores over 3 | Worst first |
| `MOVES` | `marker published proposed shift` | Lost heights, then the largest shifts, then new heights |
| `RESIDUALS` | `id from to residual score` | By id |
| `HEIGHTS` | `marker height sigma kind` | By name |

- A kind is `fixed`, `fitted` or `untied`. A value that doesn't exist, such as an untied marker's
  height, is `none`.
- A loop's error is the sum of its rises, with those marked `-` subtracted. Its tolerance is three
  standard deviations. If its start and end differ, it's a line between two fixed markers, and the
  difference of their heights is subtracted too.
- The included observations that directly join two markers, in either direction, are the runs of
  that section, whether they're published or in the draft. They're ranked by sigma, smallest first,
  and then by id. Each run but the first has a loop of two legs, with the run ranked just before it.
  Every other loop or line uses only first runs.
- The listed loops are short ones from which all others can be put together. **Only those are
  judged,** so `failing=0` doesn't mean that every loop closes. A grid's boundary may not be listed,
  and nor may a loop of precise work that shares no sections with the rough work beside it. Look at
  `SUSPECTS` and `sigma0` too.
- A residual is the fitted rise minus the observed one, and its score is how many of its own
  standard deviations that is. One blunder raises its neighbors' scores too, so exclude just the
  worst and fit again. `sigma0` is near 1 when the errors are as large as the sigmas said.

`FIT` gets `ERR conflict id` if the draft excludes or includes a published observation, an edition
has changed it since you sent that command, and it's now the other way. `DROP id` accepts your
colleague's decision. Sending `EXCLUDE` or `INCLUDE` again makes yours anew, and rolling back past
that brings the conflict back.

## Limits
A name or an id has up to 32 letters, digits and `-_./`. A rise or a fixed height is within 10 km of
0, and a sigma is from 1 µm to 1 m. A draft holds 100,000 observations and holds, and a fit covers
200,000 observations and as many markers. At that size, a long line is fitted in about a second and
a square grid in about ten. A fit that needs over two minutes of CPU or 1 GiB is refused.

Work gets `ERR full` while three fifths of the server's memory is in use. That's the machine's or
the container's memory, unless `STET_MEMORY` is set. Four of the largest fits at once need 8 GB.

## How sure it is
### Proved
**Of every fit that finishes**
- It covers the markers that the draft mentions and all that's connected to them, and no others. It
  uses each of their observations once, leaves out just the excluded ones, and holds just the
  markers that are fixed, in an edition or in the draft.
- A marker gets a height only if a chain of observations connects it to a fixed marker, and if one
  end of an observation has a height, so has the other.
- A fixed marker gets exactly the height that it's held at.
- Each listed loop's error is the exact sum of its observations, less the fixed difference for a
  line.
- No loop is found twice, or can be put together from the others. That there are enough of them is
  only tested.
- A line, or a loop of more than two legs, uses only runs that have their section's smallest sigma.
  That ties go by id, and which runs are paired in the loops of two legs, are only tested.
- `MOVES` has a row for just those markers whose published height would change.

**Of a commit**
- It only succeeds if the fit's markers, their holds and every observation that touches them are
  as they were when the fit was calculated. †
- It writes all of the fit's heights and all of the draft's observations and exclusions, as the next
  edition, and changes no other marker or observation.
- It excludes or includes a published observation only if no edition has changed that since the one
  that the draft noted for it.
- Afterward, the draft's holds are fixed, and the observations that are included at the fit's
  markers are exactly those that it used. †
- Once it reaches the store, it's refused exactly when a later edition has touched one of the fit's
  markers, it would reuse an id, reverse a later decision or move a fixed height, or it would change
  nothing. † The store may still fail to save it.

**Of the saved data, through every change**
- Each published height is connected to a fixed marker. †
- A fixed height never moves, a measurement is never altered, and an earlier edition's records are
  never rewritten. A change to a marker or an observation is recorded at the markers concerned.

**Of a session**
- A rollback restores exactly the draft that there was at that savepoint. A refused edit, savepoint
  or cursor command changes nothing.
- An edit notes an observation's edition only for an `EXCLUDE` or `INCLUDE` of it, and then notes
  the last one to have changed it.
- No request but `COMMIT` writes to the store, and that commits only its own session's draft. The
  compiler also checks that a request uses no port but the store, the queue of fits, tasks, the
  clock, the log and random numbers.

### Where the proofs stop
- They take on trust the store's tables and index, and that it saves a change whole or not at all.
- † These also take on trust that a commit is given the state that its fit read, or one that later
  changes have led to. Connection is proved of a new store and kept by each commit, and nothing
  checks it as the server runs or starts.
- They begin with a parsed request and end before the text of a reply. They say nothing of a
  request that panics, or runs out of time or memory.

### Checked at run time
Each loop's legs join end to end. The rules on saved data, apart from connection, are checked on
every save as well as proved.

### Only tested
- That the heights are the least squares ones, that there's a loop for each observation beyond those
  that the heights need, that each run is paired with the one before it, that each loop's tolerance
  and verdict are right, that a fit isn't refused without cause, and that the preview's figures are
  what's published. These are compared with a plain model, while two surveyors work at random.
- That `FIT` gets `ERR conflict` just when it should, through drops and rollbacks, and that deciding
  again leaves a fit current if no edition has come between. These use the same model.
- That a fit's work grows in step with repeated runs between the same benchmarks.
- That an old edition reads as it did when it was new.
- That no reply depends on another session's work. The same requests are sent to two servers, and
  only one has private work going on. That doesn't compare timing, or fill the server.
- That sessions outlast a lack of memory. test/memory.py fills a small server, with sessions that
  take turns.
- Scores, sigmas, parsing, that each command reaches the right part of a session, that a cursor
  gives each row once, the text of replies, sign-in, races between sessions and recovery from
  crashes. test/largest.py runs the largest networks.

## The code
- **main**, **talk** and **protocol** start the server, serve a connection and parse its lines.
  **memory** says when the server is too full for more work.
- **session** and **draft** hold a surveyor's private work, and **reports** has the cursors.
- **proposal** runs a fit: **scope** gathers its **network**, and **fit** combines **forest** (ties
  and provisional heights), **solver** and **ordering** (least squares), and **loops**.
- **publishing** commits it to **state**, which has the stored tables and their rules, and
  **queries** reads those. **ties** proves that a commit leaves every height connected.
