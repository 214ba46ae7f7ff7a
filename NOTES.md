# Notes

## Open questions about the spec
- **Is a retry from after a reset still the member's own?** It's taken not to be. A key may be made from
  what was sent, so the account's new holder mustn't learn which were used, and a reset forgets them. So
  if a member is removed, reset and added again within a day, and then repeats a registration from
  before, it's registered twice. Her project's overlaps show that.

## Rules that must always hold
1. Nobody outside my project sees my embargoed track before the day I chose, not even in a total.
2. A detection goes to the one deployment that covers its corrected time. If none does or several
   do, it's held, and goes to nobody's track.
3. A detection's time is corrected for steady drift between the log's two clock comparisons.
4. Uploading the same log twice adds nothing.
5. A log that was accepted is kept whole, whatever crashes, until its owner removes it.
6. No stranger can change my receiver's logs, my project's members or my project's deployments.
7. No newly accepted log drifts beyond the limit: its receiver span and its true span differ by at
   most ten minutes plus a thousandth of the true span.
8. No token that an administrator is shown can read a track, or change a project, deployment, receiver
   or log. Tokens that were stored before there were first tokens work as they did.
9. Whenever another deployment shares my tag's code and days, my project can see which days and which
   project, and learns nothing of an embargoed track by it.
10. Every detection in a track, apart from suspect ones that are left out, is in exactly one visit. No
    page size or choice of dates splits a visit or changes a flag.
11. A track's flags and visits come from that track alone. No held or embargoed detection shows through
    them, or through a cursor or a refusal.
12. In my list of logs, no detection is counted twice, or under any log but its own.
13. A log's figures follow at once when a log or a deployment is added, changed or removed.
14. A summary counts each assigned detection on my chosen days once, and no other. Unclaimed pings never
    make it fail.
15. No newly accepted log ends more than 24 hours in the future, by its true time and the server's clock.
16. No choice of days, and no repeated idempotency key, tells an outsider anything about an embargoed
    deployment or its track.

## Other rules
- Days are in UTC. A deployment covers all of its first and last days, so a tag that's moved to
  another animal on one day has that day's detections held, unless one deployment leaves it out.
- Anyone who is signed in with a full token may see an open track.
- Administrators are outside an embargo. They can't see or change an embargoed deployment, and can't
  add anyone to a project.
- An embargo ends as its day begins. It can be set, moved or lifted at any time.
- Any researcher may register any code, and an overlap is never refused. The service can't know whose
  tag it is, so projects settle an overlap between themselves.
- An embargoed deployment gets 404 for outsiders. The one exception to its secrecy is that a project
  which it overlaps is told its project and their shared days. Detections on those days stay held, and
  that project isn't shown them.
- A sharing that ends on 9999-12-31 has that `last_day`. It's null only if both deployments have none.
- A receiver's owner is never told how many pings a log had, nor which are unclaimed. Either would
  give away embargoed ones.
- A log's figures are for whoever owns the receiver now, whoever uploaded it. They include an embargoed
  track only while that owner is a member of its project, so a receiver can look quiet until an embargo ends.
- An administrator sees a detection as unclaimed until a deployment covers it, and again if that's
  withdrawn. So a tag has to be registered before its logs come in to be hidden from the start.
- Codes and serial numbers ignore case, and are shown in capitals. A serial is registered only once.
- Two logs are the same if their receiver, comparisons, place and pings are. The pings' order and
  repeats don't matter, and times are kept to a millisecond.
- A log that partly repeats another, as a second download without a reset does, is refused. Its owner
  either removes the earlier log, or sends only what came after it.
- A log with a ping from before its first comparison or after its last is refused.
- A log that was stored before the limit on drift is still corrected and routed, but gets
  `implausible_drift` if it's sent again. One whose end isn't after its start gets a plain 400.
- A stored log that ends too far in the future is still routed, listed and removable, but gets
  `future_log` if it's sent again. That refusal comes after a log's other 400s and its 413, and before a 409.
- A log gets 409 if its true span overlaps another of its receiver's, or if it has another's two
  receiver times. Logs may meet at an instant, unless both have the same tag's ping at it.
- A log is only compared with those of the same uploader, or whoever took over a receiver or an account
  could test guesses at embargoed pings. So sending another's log again gets 409, and so does a log that
  has any ping at the instant where it meets another's.
- Once an administrator has replaced a user's tokens, they count as a new uploader, with a new quota of
  pings. They can still list and remove their earlier logs.
- An upload ignores the idempotency-key header.
- Whoever may not make a write gets the refusal that a new key would get. A retry still gets its first
  reply once what it names is gone, unless its user has since lost a membership or a receiver, or had
  their account changed. An administrator's only does if it's a withdrawal.
- A reset forgets the account's idempotency keys.
- To correct a log, its owner removes it and uploads it again.
- A user with no roles is suspended, and a membership only counts while its holder is a researcher.
- An administrator can't replace the tokens of a user who's in a project. A colleague has to remove
  them first, so a project should have two members. Its last member can't leave.
- Joining a project needs no consent. If that blocks a reset, the administrator suspends the account
  and makes another.
- A first token gets 403 `first_token` from an administrator's routes too, and before its request's
  body or ids are looked at.
- A user can't revoke their only token.
- Two detections on one receiver that are corrected to the same millisecond keep each other from being
  suspect.
- An empty `from`, `to`, `suspects` or `format` counts as left out. `format` may be `json`, and
  `suspects` can only be `keep`.
- A page of visits has those that begin after the last one on the page before began. So a visit that
  changes between two pages may be missed or come again, but never comes in part.
- A CSV ignores `limit` and `cursor`, though a bad one still gets 400. Its limit of 200,000 counts just
  the visits that the file would have. It's in UTF-8 with no byte-order mark, and its lines end in CR LF.
- In a CSV, an animal, species or station gets an apostrophe if it begins with a tab or a line break, or
  if `=`, `+`, `-` or `@`, or a full-width form of one, comes first after any blanks. A negative
  latitude or longitude doesn't. Nor does a formula later in a name, since scripts match on the rest.
- A log may have 64 MiB and 50,000 different pairs of code and day, and a larger one gets 413.
- The quotas are 20 tokens, 1,000 projects, 10,000 receivers and about 2 GB of pings for each user,
  and 100,000 deployments for each project. A project counts for the user who started it, even after
  they leave, and not for its other members. A transfer can take an owner past their 10,000.
- The quota of pings is 2 GiB by an estimate, and not by what's on disk. A log counts 500 bytes, each of
  its pairs of code and day 500 more, and each ping 8. So it stops an owner at 4.2 million pings if each
  has its own pair. Removing a log gives its share back.
- Unknown query options are ignored.
