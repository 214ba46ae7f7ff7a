# Reviews

## 2027-01-07, at 49c305f
Two new bugs, in which a summary of a large store fails. I saw no wrong count, lost log or leak. The code
hasn't changed, so the bug and the questions in the reviews below are still open.

### Bug: strangers' unclaimed codes make `GET /summary` fail for everyone
- **Input.** Ann has the only deployment, with one detection. Two owners upload 110 one-day logs between
  them, 80 and 30, which is within their quotas. Each log has one ping each of 50,000 codes that are in
  no other log, and each code has 64 characters. Then call `GET /summary`.
- **Right answer.** 200, with 1 detection and 1 deployment. Unclaimed pings are in no summary, and
  README.md describes a summary of 19 million pings.
- **What it did.** After about 6 s it gave 507 `over_memory`: "this needs more than a request's memory
  limit of 1073741824 bytes: ask for less at a time". It did so every time, for Ann and the administrator,
  with or without `by`, and after both owners were suspended and the server was restarted. The whole
  server held under 300 MB after that restart. Ann's project's summary still worked.
- **How much it takes.** 100 such logs got 200. With codes like `A69-1000-00001`, 180 logs got 200 and 190
  got 507. One owner's full quota wasn't enough.

### Bug: a summary by day fails at 12 million detections
- **Input.** Register 20,000 open deployments in one project, each with its own code. Upload one-day logs
  for 600 days in a row, each with one ping of every code, 100 logs for each of six owners. Then call
  `GET /summary?by=day` or `GET /projects/:id/summary?by=day`.
- **Right answer.** 200, with 600 groups of 20,000 detections. No limit in README.md or NOTES.md is passed.
- **What it did.** Both got the same 507 after 17 s, and a summary has no dates or pages to ask for less by.
  With 500 days, both got 200 in 17 s. Without `by`, the 600 days got 200 in 15 s.

### For the owner to decide
I tried each of these.
1. **Should an administrator be able to erase an embargoed track?** One makes an owner's account, exchanges
   its token, transfers a receiver to it, removes the logs and transfers the receiver back. Ann's embargoed
   track went from 5 detections to 0, and neither she nor the receiver's owner is told.
2. **Should a project be able to set a bad receiver aside?** A stranger registers a serial and uploads ten
   made-up pings of Ann's code at another station, between her ten real ones. Her one visit became 20, and
   suspending him changed nothing. She and the administrator get 403 for removing his log, so it takes a
   transfer of the receiver.
3. **Should a log from the future be accepted?** One with 2062 for 2026 in all of its times got 201, and its
   ping became an open deployment's last detection. README.md says that a slip which is the same in both
   comparisons can't be noticed, but this one is after today.
4. **Is the quota meant to stop an owner at 4.2 million pings?** NOTES.md says about 2 GB. With one ping
   for each code and day, the 85th log of 50,000 got 409 `over_quota`, when the data on disk was 183 MB.

### What I tried
All of it went through the built server.
- **Upgrades** from data that the builds of 66560f5 and 537cd85 wrote. Summaries, tracks, held lists, tokens,
  a cursor and repeated logs were as before. A log from before the limit on drift was still routed.
- **Running short:** a memory limit of 256 MB, and a limit on file size in place of a full disk. Uploads
  were refused, the accepted ones outlasted a restart, and an embargo could still be set.
- **15 kills** among 1,929 uploads and removals, some during a rewrite of the journal. Each log was whole
  or gone, as its reply had said.
- **An owner suspended, reset or relieved of the receiver in mid-upload.** Nothing was stored.
- **Odd bodies:** chunked, gzipped, cut short, two logs in one, `pings` twice, a byte-order mark, and a name
  or a number of 50 MB or more. An embargo's day was still UTC's with the server's `TZ` 14 hours ahead.
- **A busy server:** eight logs of 67 MB at once, removals of 50,000 long codes beside six summaries, and
  twelve readers of a track whose code a stranger had registered 100,000 times. None got an error.
- **A project of 100,000 deployments,** with 200,000 visits and the longest names. Its CSV of 380 MB took 2 s.
  A first page took 0.4 s even with `limit=1`, and all the pages of 1,000 took 40 s.

## 2027-01-07, at 110b03d
No new bug. The code is the same as in the review below, so its bug and its six questions are still open.

### Bug, seen again: a summary sometimes gets 500 on an idle server
- **Input.** As below: 20,000 open deployments, one-day logs with one ping of each code, and 25 calls of
  `GET /summary?by=deployment` after each log, one at a time.
- **Right answer.** 200 and the summary, as the same call got with 6, 7 and 10 to 17 logs.
- **What it did.** With 8 and 9 logs, 4 of 50 calls got 500 `over_cpu`. I didn't see it from `/held` or
  the overlaps, at sizes where they take as long.

### For the owner to decide
I tried each of these.
1. **Is 2.3 s too slow for the largest page of logs?** The ticket asks for about a second with five million
   detections, and README.md reports up to 1.3 s. With 50,000 deployed tags, and 100 one-day logs that
   each have one ping of every tag, the page took 2.2 to 2.3 s in eight calls. With half of those logs on
   another receiver, it took 1.8 s. The figures were right.
2. **Should a project be lost with its only member's token?** Every project starts with one member. The
   administrator gets 409 for a reset, even after suspending her, and 403 for adding another member.
   A new account, which README.md suggests, can't see her embargoed tracks, even by registering the codes.
3. **Should any member be able to take a project?** Ann adds Bob, and he removes her. She then gets 404 for
   her own embargoed deployment, and only a member can add her again.
4. **Should a summary refuse `from` and `to`?** Tracks and visits take them, and a summary ignores them
   without a word. For one day with 4 detections, it gave 200 and the whole track's 8.
5. **Should two far-apart stations with one name make one visit?** Two owners each have a "Weir", at
   latitudes 44 and -30. A code heard at both within the gap gets one visit, with the first one's place.

### What I tried
All of it went through the built server.
- **A model of my own,** over 30 random histories of 70 steps, each with a restart. They had drift, logs
  that meet or last a millisecond, codes and serials that begin with another, a leap day, and embargoes
  that end today and tomorrow. Uploads' statuses, tracks, flags, visits, CSVs, logs' figures and the
  totals of summaries and held detections all agreed, for four viewers.
- **Six callers adding and removing overlapping logs while three read.** No reader saw part of a log, or two.
- **Odd input:** misspelled, empty and repeated `embargo_until`, other ways to write a time, tiny
  coordinates, another list's cursor, and a cursor whose log was removed.
- **Access:** a member and an owner who lost their roles, and idempotency keys after a removal or an exchange.
- **Size:** a log of 50,000 codes was added or removed in under a second beside five million detections.
  Summaries of those took up to 9 s, and a project's visits 14 s when all were suspect. Eight million
  unclaimed codes made a summary take 6 s. A track's page took 0.14 s with 800 receivers on one day.
- **README.md's example,** with the data folder reached through a link.

## 2027-01-06, at 41e5660
One bug, which a retry gets past. I saw no wrong count or time, and no leak that isn't listed below.

### Bug: a summary sometimes gets 500 on an idle server
- **Input.** Register 20,000 open deployments in one project, each with its own code. Upload one-day
  logs to one receiver, each with one ping of every code. After each log, call
  `GET /summary?by=deployment` 30 times, one at a time, with no other callers.
- **Right answer.** 200 and the summary, every time. The request is valid, and README.md describes
  summaries of far more data. The same call got 200 with 17 to 30 logs, and with five million detections.
- **What it did.** With 11 to 16 logs, 7 of 180 calls got 500 `over_cpu`: "this needs more CPU time than
  a request's limit of 250 ms: ask for less at a time". A summary has no pages or dates to ask by.
- **To see it again,** add logs until a reply takes 0.2 to 0.3 s, since the size depends on the machine.
  An earlier run failed 3 of 18 calls at 12 to 14 logs. It's rarer with 5,000 deployments (twice, at
  320,000 and 360,000 detections), and I didn't see it with 800.

### For the owner to decide
Each of these follows from a rule or a gap in README.md or NOTES.md. I tried them all.
1. **Should one stranger be able to empty a track for good?** Bob registers Ann's code with no last day,
   embargoed until 9999. Her summary drops to 0, and her held list is empty. Suspending Bob doesn't
   help, and the administrator gets 404 for his deployment and 409 for a reset.
2. **Should withdrawing an embargoed deployment publish its detections?** Bob has an open deployment of
   Ann's code that was never closed. Ann withdraws her embargoed one, as she would to move it to another
   project. Her detections are at once in Bob's track, for everyone to see, and she gets no warning.
3. **Is `exchanged` enough of a guard against an administrator?** One who exchanges a new user's first
   token can read a project's embargoed tracks as soon as a colleague adds that user.
4. **Should a ping that's already stored be refused when the logs' true spans don't overlap?** README.md
   says that a log which partly repeats another is refused, but both of these got 201.
   - A log covers 1 to 11 June. A second download covers the 1st to the 12th, with July mistyped in both
     true times. The ping of 6 June is then in the track on 6 June and on 6 July.
   - Two logs meet at one receiver time, and both list a ping at it. Their true times for it are a second
     apart. It counts twice, and the two copies keep each other from being suspect.
5. **Should a receiver that hears only embargoed fish look dead?** Its log shows 0, `[]` and null. This is
   the open question in NOTES.md, and the program does what SPEC.md asks.
6. **Should a CSV mark a formula after an invisible character?** A station named `=1` after a NUL or a
   byte-order mark gets no apostrophe. I didn't try whether a spreadsheet would run it.

### What I tried
All of it went through the built server.
- **A model of my own,** over 24 random histories of 70 steps, with restarts. They had pings around
  midnight and the hour's limit, logs that meet, drift, dates before 1970, and embargoes that end today
  and tomorrow. Tracks, flags, visits, CSVs, overlaps, logs' figures, and the counts in summaries and
  held lists all agreed for four viewers, down to pages of one.
- **Odd input:** the years 0 and 9999, a leap second, offsets, control characters, bad patches and
  made-up cursors.
- **Callers:** strangers, repeated idempotency keys, twelve uploads at once, and a second server on the
  same data. A kill during uploads kept all 276 accepted logs whole.
- **A data file cut in half.** The server started with 24 of 50 logs, and only logged that it had removed
  a torn end. That's how the library starts, so keep backups.
- **Size:** a log of 1,150,000 pings and 50,000 codes took under a second to add, repeat or remove. With
  five million detections, one for each tag, day and receiver, a page of logs took up to 0.7 s and a
  summary up to 5.4 s. With all of those suspect, 800 animals' visits took about 7 s, where README.md
  reports 2 s on other data.
