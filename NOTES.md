# Notes

## Open questions about the spec
There are none.

## Rules that must always hold
1. Nobody outside my project sees my embargoed track before the day I chose. It doesn't show through a
   total, a flag, a visit, a cursor, a refusal, a choice of days or a repeated idempotency key.
2. Whenever another deployment shares my tag's code and days, my project can see which days and which
   project. That's all that it learns of an embargoed deployment, and it learns nothing of the track.
3. A detection goes to the one deployment that covers its corrected time. If none does or several
   do, it's held, and goes to nobody's track.
4. A detection's time is corrected for steady drift between the log's two clock comparisons.
5. No newly accepted log has a receiver span and a true span that differ by more than ten minutes plus a
   thousandth of the true span, or a true end that's more than 24 hours after the server's clock.
6. Uploading the same log twice adds nothing.
   - Two logs are the same if their uploader, receiver, comparisons, place and pings are. The pings' order
     and repeats don't matter, and times are kept to a millisecond.
   - Any other log gets 409 if its true span overlaps another of its receiver's, or if it has another's two
     receiver times. Logs may meet at an instant, unless both have the same tag's ping at it.
   - Pings are never compared with another uploader's, which would let someone test guesses at embargoed
     ones. So a log also gets 409 if it has any ping at the instant where it meets another uploader's.
7. A log that was accepted is kept whole, whatever crashes, until its owner removes it.
8. No stranger can change my receiver's logs, my project's members or my project's deployments.
9. No token that an administrator is shown can read a track, or change a project, deployment, receiver
   or log.
10. A track's flags and visits come from that track alone, and no held detection shows through them or
    through a cursor or a refusal. Each of its detections, apart from suspect ones that are left out, is in
    exactly one visit. No page size or choice of dates splits a visit or changes a flag.
11. A summary counts each assigned detection on my chosen days once, and no other. Unclaimed pings never
    make it fail.
12. In my list of logs, no detection is counted twice, or under any log but its own. The figures follow at
    once when a log or a deployment is added, changed or removed.

## Other rules
**Embargoes**
- An embargo ends as its day begins, and can be set, moved or lifted at any time. Until then, its
  deployment gets 404 for outsiders.
- A receiver's owner is never told how many pings a log had, nor which are unclaimed. Either would
  give away embargoed ones.
- An administrator sees a detection as unclaimed until a deployment covers it, and again if that's
  withdrawn. So a tag has to be registered before its logs come in to be hidden from the start.

**Logs**
- A log may have 64 MiB and 50,000 different pairs of code and day, and a larger one gets 413.
- A log whose end isn't after its start gets a plain 400. `future_log` comes after a log's other 400s and
  its 413, and before a 409. A stored log that breaks rule 5 gets that rule's refusal if it's sent again.
- A log's figures are for whoever owns the receiver now, whoever uploaded it.

**Accounts**
- A user with no roles is suspended, and a membership only counts while its holder is a researcher.
- A project's last member can't leave, and a user can't revoke their only token.
- A first token gets its 403 before its request's body or ids are looked at.
- After a reset, a user counts as a new uploader, with a new quota of pings, and can still list and remove
  their earlier logs. Their idempotency keys are forgotten, so a request after it is a new one.
- A retry under an idempotency key gets its first reply even once what it names is gone, unless its user
  has since lost a membership or a receiver, or had their account changed. An administrator's only does if
  it's a withdrawal.

**Quotas**
- Each user may have 20 tokens, 1,000 projects and 10,000 receivers, and each project 100,000 deployments.
  A project counts for the user who started it, even after they leave, and not for its other members. A
  transfer can take an owner past their 10,000.
- Each uploader may store 2 GiB of pings, by an estimate and not by what's on disk. A log counts 500 bytes,
  each of its pairs of code and day 500 more, and each ping 8. So it stops an owner at 4.2 million pings if
  each has its own pair. Removing a log gives its share back.

**Requests and lists**
- Codes and serial numbers ignore case, and are shown in capitals. A serial is registered only once.
- Unknown query options are ignored, and an empty `from`, `to`, `suspects` or `format` counts as left out.
  `format` may be `json`, and `suspects` can only be `keep`.
- In a track, a list of visits or a list of overlaps, a bad cursor gets 400 even if the id is unknown.
- An overlap that ends on 9999-12-31 has that `last_day`, and not a null.
- A page of visits has those that begin after the last one on the page before began. So a visit that
  changes between two pages may be missed or come again, but never comes in part.
- A CSV ignores `limit` and `cursor`, though a bad one still gets 400. Its limit of 200,000 counts just
  the visits that the file would have. It's in UTF-8 with no byte-order mark, and its lines end in CR LF.
- In a CSV, an animal, species or station gets an apostrophe if it begins with a tab or a line break, or
  if `=`, `+`, `-` or `@`, or a full-width form of one, comes first after any blanks. A negative
  latitude or longitude doesn't. Nor does a formula later in a name, since scripts match on the rest.
