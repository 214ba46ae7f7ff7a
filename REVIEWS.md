# Reviews

## 2027-01-07, at 110b03d
No new bug. The code is the same as in the review below, so its bug and its six questions are still open.

### Bug, seen again: a summary sometimes gets 500 on an idle server
- **Input.** As below: 20,000 open deployments, one-day logs with one ping of each code, and 25 calls of
  `GET /summary?by=deployment` after each log, one at a time.
- **Right answer.** 200 and the summary, as the same call got with 6, 7 and 10 to 17 logs.
- **What it did.** With 8 and 9 logs, 4 of 50 calls got 500 `over_cpu`. I didn't see it from `/held` or
  the overlaps, at sizes where they take as long.

### For the owner to decide
I tried each of these.
1. **Is 2.3 s too slow for the largest page of logs?** The ticket asks for about a second with five million
   detections, and README.md reports up to 1.3 s. With 50,000 deployed tags, and 100 one-day logs that
   each have one ping of every tag, the page took 2.2 to 2.3 s in eight calls. With half of those logs on
   another receiver, it took 1.8 s. The figures were right.
2. **Should a project be lost with its only member's token?** Every project starts with one member. The
   administrator gets 409 for a reset, even after suspending her, and 403 for adding another member.
   A new account, which README.md suggests, can't see her embargoed tracks, even by registering the codes.
3. **Should any member be able to take a project?** Ann adds Bob, and he removes her. She then gets 404 for
   her own embargoed deployment, and only a member can add her again.
4. **Should a summary refuse `from` and `to`?** Tracks and visits take them, and a summary ignores them
   without a word. For one day with 4 detections, it gave 200 and the whole track's 8.
5. **Should two far-apart stations with one name make one visit?** Two owners each have a "Weir", at
   latitudes 44 and -30. A code heard at both within the gap gets one visit, with the first one's place.

### What I tried
All of it went through the built server.
- **A model of my own,** over 30 random histories of 70 steps, each with a restart. They had drift, logs
  that meet or last a millisecond, codes and serials that begin with another, a leap day, and embargoes
  that end today and tomorrow. Uploads' statuses, tracks, flags, visits, CSVs, logs' figures and the
  totals of summaries and held detections all agreed, for four viewers.
- **Six callers adding and removing overlapping logs while three read.** No reader saw part of a log, or two.
- **Odd input:** misspelled, empty and repeated `embargo_until`, other ways to write a time, tiny
  coordinates, another list's cursor, and a cursor whose log was removed.
- **Access:** a member and an owner who lost their roles, and idempotency keys after a removal or an exchange.
- **Size:** a log of 50,000 codes was added or removed in under a second beside five million detections.
  Summaries of those took up to 9 s, and a project's visits 14 s when all were suspect. Eight million
  unclaimed codes made a summary take 6 s. A track's page took 0.14 s with 800 receivers on one day.
- **README.md's example,** with the data folder reached through a link.

## 2027-01-06, at 41e5660
One bug, which a retry gets past. I saw no wrong count or time, and no leak that isn't listed below.

### Bug: a summary sometimes gets 500 on an idle server
- **Input.** Register 20,000 open deployments in one project, each with its own code. Upload one-day
  logs to one receiver, each with one ping of every code. After each log, call
  `GET /summary?by=deployment` 30 times, one at a time, with no other callers.
- **Right answer.** 200 and the summary, every time. The request is valid, and README.md describes
  summaries of far more data. The same call got 200 with 17 to 30 logs, and with five million detections.
- **What it did.** With 11 to 16 logs, 7 of 180 calls got 500 `over_cpu`: "this needs more CPU time than
  a request's limit of 250 ms: ask for less at a time". A summary has no pages or dates to ask by.
- **To see it again,** add logs until a reply takes 0.2 to 0.3 s, since the size depends on the machine.
  An earlier run failed 3 of 18 calls at 12 to 14 logs. It's rarer with 5,000 deployments (twice, at
  320,000 and 360,000 detections), and I didn't see it with 800.

### For the owner to decide
Each of these follows from a rule or a gap in README.md or NOTES.md. I tried them all.
1. **Should one stranger be able to empty a track for good?** Bob registers Ann's code with no last day,
   embargoed until 9999. Her summary drops to 0, and her held list is empty. Suspending Bob doesn't
   help, and the administrator gets 404 for his deployment and 409 for a reset.
2. **Should withdrawing an embargoed deployment publish its detections?** Bob has an open deployment of
   Ann's code that was never closed. Ann withdraws her embargoed one, as she would to move it to another
   project. Her detections are at once in Bob's track, for everyone to see, and she gets no warning.
3. **Is `exchanged` enough of a guard against an administrator?** One who exchanges a new user's first
   token can read a project's embargoed tracks as soon as a colleague adds that user.
4. **Should a ping that's already stored be refused when the logs' true spans don't overlap?** README.md
   says that a log which partly repeats another is refused, but both of these got 201.
   - A log covers 1 to 11 June. A second download covers the 1st to the 12th, with July mistyped in both
     true times. The ping of 6 June is then in the track on 6 June and on 6 July.
   - Two logs meet at one receiver time, and both list a ping at it. Their true times for it are a second
     apart. It counts twice, and the two copies keep each other from being suspect.
5. **Should a receiver that hears only embargoed fish look dead?** Its log shows 0, `[]` and null. This is
   the open question in NOTES.md, and the program does what SPEC.md asks.
6. **Should a CSV mark a formula after an invisible character?** A station named `=1` after a NUL or a
   byte-order mark gets no apostrophe. I didn't try whether a spreadsheet would run it.

### What I tried
All of it went through the built server.
- **A model of my own,** over 24 random histories of 70 steps, with restarts. They had pings around
  midnight and the hour's limit, logs that meet, drift, dates before 1970, and embargoes that end today
  and tomorrow. Tracks, flags, visits, CSVs, overlaps, logs' figures, and the counts in summaries and
  held lists all agreed for four viewers, down to pages of one.
- **Odd input:** the years 0 and 9999, a leap second, offsets, control characters, bad patches and
  made-up cursors.
- **Callers:** strangers, repeated idempotency keys, twelve uploads at once, and a second server on the
  same data. A kill during uploads kept all 276 accepted logs whole.
- **A data file cut in half.** The server started with 24 of 50 logs, and only logged that it had removed
  a torn end. That's how the library starts, so keep backups.
- **Size:** a log of 1,150,000 pings and 50,000 codes took under a second to add, repeat or remove. With
  five million detections, one for each tag, day and receiver, a page of logs took up to 0.7 s and a
  summary up to 5.4 s. With all of those suspect, 800 animals' visits took about 7 s, where README.md
  reports 2 s on other data.
