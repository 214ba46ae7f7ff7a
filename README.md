# Acoustic Tag Detection Exchange

An HTTP service that routes underwater tag detections to the research projects that tagged the
animals. Receiver owners upload logs, and the service corrects each for its receiver's clock.
Researchers register the days on which each tag was in an animal, and may embargo its track.

A detection belongs to the one deployment that covers its corrected time. If none does or several
do, it's held. That's worked out at every read, so a held detection gets another look as soon as a
deployment is added, corrected or withdrawn.

A receiver's clock may be off by any steady amount. But if a log's receiver span and true span differ
by more than ten minutes plus a thousandth of the true span, which is 24 min 24 s in ten days, it gets
400 `implausible_drift`. One whose last true time is more than 24 hours after the server's clock gets
400 `future_log`. Any other slip that's smaller, or the same in both comparisons, can't be noticed.

A log is also refused if it has a ping outside its comparisons, or partly repeats another. But the
service can't tell a second download with wrong true times from a receiver whose clock was reset, so if
those times miss the first log's, its pings are stored again.

## Running it

    stet build
    ADMIN_TOKENS=root:choose-a-long-random-token tmp/main

`ADMIN_TOKENS` lists the administrators as `name:token` pairs, with commas between them. `HOST` and
`PORT` default to 127.0.0.1:8080, and `DATA`, the folder for its data, to data/. The data is also
kept in memory: 19 million pings on a million different tag, day and receiver combinations took
about 250 MB, and 67 million on as many combinations took 3.4 GB and 4 minutes to start.

In another terminal:

    api() { curl -s -H "Authorization: Bearer $TOKEN" "127.0.0.1:8080$@"; }
    field() { python3 -c "import json, sys; print(json.load(sys.stdin)['$1'])"; }

    TOKEN=choose-a-long-random-token
    TOKEN=$(api /users --json '{"name": "Ann", "roles": ["owner", "researcher"]}' | field token)

    # Ann exchanges her first token for a full one, and checks that `exchanged` is true.
    REPLY=$(api /me/tokens -X POST)
    echo "$REPLY" | field exchanged
    TOKEN=$(echo "$REPLY" | field token)

    PROJECT=$(api /projects --json '{"name": "Salmon"}' | field id)
    FISH=$(api /projects/$PROJECT/deployments --json '{
      "code": "A69-1601-12345", "animal": "Smolt 7", "species": "Salmo salar",
      "first_day": "2026-05-01", "last_day": "2026-12-31", "embargo_until": "2028-01-01"
    }' | field id)

    api /receivers --json '{"serial": "VR2W-101"}'
    api /receivers/VR2W-101/logs --json '{
      "place": {"station": "Weir", "latitude": 44.5, "longitude": -63.5},
      "start": {"receiver_time": "2026-06-01T00:00:00Z", "true_time": "2026-06-01T00:00:00Z"},
      "end": {"receiver_time": "2026-06-11T00:02:00Z", "true_time": "2026-06-11T00:00:00Z"},
      "pings": [{"code": "A69-1601-12345", "receiver_time": "2026-06-06T00:01:00Z"}]
    }'

    api /deployments/$FISH/detections    # one detection, corrected to 2026-06-06T00:00:00.000Z
    api /receivers/VR2W-101/logs         # one log, with that detection and Ann's project
    api '/summary?by=species'
    api "/projects/$PROJECT/visits?suspects=keep&format=csv"

## Summaries
A summary takes `from` and `to` as a track does. They're UTC days by corrected time, both are included,
and either may be left out. The total and every group then cover just those days.

Unclaimed pings never make a summary fail. Enough assigned data does, since a read gets 504 after 30
seconds. The time goes by how many combinations of tag, day and log there are on the chosen days, and by
how many deployments there are, heard or not. These were measured on four cores:

| Assigned data | A summary of it all |
|-|-|
| 20,000 tags, in 13 million combinations | 7 seconds |
| The same tags in 25 million | 15 seconds |
| The same tags in 67 million | 504, so the limit is about 50 million. One month of them took 0.7 seconds |
| A million deployments, each heard once | 7 seconds, or 8 by deployment |
| Three million | 25 seconds, and by deployment just at the limit |

Past that, ask for fewer days, or for one project at a time.

## What each log contributed
Each item in an owner's list of logs has three figures, which are worked out at every read.

| Field | What it is | If there are none |
|-|-|-|
| `detections` | How many of the log's detections are assigned. Suspect ones count, and held ones don't | 0 |
| `projects` | The ids of the projects that they went to, each once, sorted | `[]` |
| `last_detection` | The latest of their corrected times | null |

**All three leave out tracks that are embargoed from the owner,** until the embargo ends. So a receiver
that seems to have gone quiet may have been hearing only embargoed or unclaimed tags.

With five million detections on one page, that page took 0.2 seconds if each tag had five pings a day,
and up to 1.3 seconds if each had one.

## Suspect detections and visits
A detection in a track is `suspect` unless the same track has another on the same receiver, at most an
hour before or after it by corrected time. Suspect detections stay in tracks and summaries.

A visit is a run of a track's detections at one station, each at most `gap` seconds after the one
before. It has `deployment`, `code`, `animal`, `species`, `station`, `latitude`, `longitude`,
`receivers`, `arrived`, `left` and `detections`. Its place is its first detection's, or three nulls. A
project's visits are ordered by code, then deployment id, then time. Flags and visits are worked out at
every read, so they follow each change to a log or a deployment.

**A station is known by its exact name, so two places with one name count as one,** whoever named them.
A receiver's logs without a place count as one unnamed station of its own.

| Option | What it does |
|-|-|
| `gap` | From 1 to 86,400, and 3,600 by default. It doesn't change what's suspect |
| `suspects=keep` | Keeps the suspect detections, which are otherwise left out of visits |
| `from`, `to` | UTC days, both included. Gives each visit that has a detection on them, whole. A track takes them too |
| `format=csv` | Gives the whole list as `text/csv`, or 400 `too_many_visits` if that's over 200,000 |

In a CSV, a name that a spreadsheet would run as a formula gets a leading apostrophe. Import the file as
UTF-8, with commas as its only separator. A spreadsheet that splits it at semicolons could still run
the middle of a name.

With 800 animals and five million detections, the slowest page or CSV took about 2 seconds.

## Overlaps
Any researcher may register any code, and the service can't know whose tag it is. Where two
deployments share a code and a day, that day's detections are held. If either is embargoed, they're
hidden from everyone outside its project, so a track can empty with nothing in its held list.

`GET /projects/:id/overlaps` shows members the clash, whatever the embargoes. It has an item
`{deployment, code, project, first_day, last_day}` for each of their deployments and each project,
theirs included, that overlaps it. The days are the first and last that are shared, with gaps between
them left unsaid, and `last_day` is null if the sharing never ends. Items are ordered by code, then
deployment, then project.

The projects have to settle it between themselves. An administrator can't see or change an embargoed
deployment, and suspending its author doesn't lift it. Any researcher can also learn which project
uses a code, and on which days, by registering it too. An embargo still hides the deployment's id,
animal, species, embargo day and detections.

## Made-up pings
Any owner can upload pings of any code, and a project can't set them aside. To clear them, an
administrator transfers the receiver to an owner who then removes the log. **So an administrator can have
any log removed,** even one that has an embargoed track's detections.

## Tokens
A token that an administrator issues, for a new user or by a reset, is a *first token*. It only works
for `GET /me` and `POST /me/tokens`, and gets 403 `first_token` elsewhere. `POST /me/tokens` returns a
full token and revokes the first in the same step. Tokens from before this rule are all full, so
replace any of those that an administrator has seen.

Nothing stops an administrator from making that exchange themself. Its reply has `exchanged`, which is
true only if it revoked a first token. **If you're a new user, or have just been reset, raise the alarm
if `exchanged` is false,** or if your first token gets 401. Either means that someone else may hold a
full token for your account. If the exchange's reply is lost, you need a reset.

A project's member can't be reset, and any researcher can add another to a project without consent.
If that blocks a reset, the administrator suspends the account and makes another.

## Routes
Every route but `GET /healthz` needs a bearer token. A list takes `limit` and `cursor`, and returns
`items` and `next`. An error has an `error` code and a `message`.

A write, other than an upload, takes an `idempotency-key` header. For a day, a retry with that key gets
the first reply and isn't done again. Whoever may not make the write gets the refusal that a new key would.

| Route | Who | What it does |
|-|-|-|
| `POST /users`, `PUT /users/:id` | Administrator | Adds or changes `{name, roles}`. A new user's reply has their first `token` |
| `GET /users` | Administrator | Lists users |
| `POST /users/:id/token` | Administrator | Replaces all of a user's tokens with a first token |
| `GET /me` | User | Shows your id, your roles and your tokens' ids |
| `POST /me/tokens`, `DELETE /me/tokens/:id` | User | Adds or revokes a full token. Adding one revokes a first token, and `exchanged` says whether it did |
| `POST /projects` | Researcher | Starts a project `{name}`, with you in it |
| `GET /projects`, `GET /projects/:id` | Everyone | Shows projects and their members |
| `PUT` or `DELETE /projects/:id/members/:user` | Member | Adds or removes a researcher |
| `POST /projects/:id/deployments` | Member | Registers a deployment. `last_day` and `embargo_until` are optional |
| `GET /projects/:id/deployments`, `GET /deployments/:id` | Everyone* | Shows deployments |
| `PATCH` or `DELETE /deployments/:id` | Member, administrator* | Corrects or withdraws one. A null clears an optional field |
| `GET /projects/:id/overlaps` | Member | Lists where its deployments share a code and days with others |
| `GET /deployments/:id/detections` | Everyone* | Lists its track, by corrected time. It takes `from` and `to` |
| `GET /deployments/:id/visits`, `GET /projects/:id/visits` | Everyone* | Lists where its animals stayed, and for how long |
| `GET /deployments/:id/held` | Everyone* | Lists what another deployment contests, by day and log |
| `GET /held?code=` | Administrator* | Lists all that's unclaimed or contested, or just one code's |
| `POST /receivers` | Owner | Registers a receiver `{serial}` |
| `GET /receivers` | Everyone | Lists receivers and their owners |
| `PUT /receivers/:serial/owner` | Administrator | Transfers it and its logs to `{owner}` |
| `POST /receivers/:serial/logs` | Its owner | Uploads a log. `place` is optional. A new log gets 201, and a repeat of your own 200 |
| `GET /receivers/:serial/logs` | Its owner | Lists its logs' places and comparisons, and what each contributed* |
| `DELETE /receivers/:serial/logs/:start` | Its owner | Removes the log that has this `start.true_time` |
| `GET /summary`, also under `/projects/:id`, `/deployments/:id` and `/receivers/:serial` | Everyone* | Counts assigned detections. `?by=` groups them by `species`, `project`, `deployment`, `receiver` or `day`. It takes `from` and `to` |

"Everyone" is an administrator, or a user with a full token.

\* Apart from what's embargoed, which only the project's members see or change.

## What's proved, and what's tested
The proofs assume that the library's store and its indexes work as documented. They say nothing of a
request that panics or runs out of time, which gets an error. Several assume that the stored logs follow
the rules about logs below. No route can break those rules, but data that's loaded from disk isn't checked.

**Proved about logs**
- A corrected time is where steady drift puts it, rounded down to a millisecond. It lies between the
  log's comparisons, and correcting never reverses two pings.
- No route can store a new log that drifts beyond the limit. So each of its pings is within that limit
  of where the first comparison alone would put it.
- No route can store a new log that ends more than 24 hours after the server's clock.
- Once a log's JSON has been read, each of its pings is filed just once, under its own code and the
  day of its corrected time. None is lost or made up. Filing never refuses up to 50,000 pings that
  are between the comparisons.
- A new log is stored with all of its pings, and removing one removes just its own. Neither changes
  another log.
- Adding a log changes nothing if its receiver already has one with the same true start. It's called
  a repeat if its uploader, comparisons, place and the digest of its pings are the same and it
  isn't from the future, and is refused otherwise.
- An owner's log that has been read and filed is accepted if it fits their quota, isn't from the future,
  neither overlaps nor meets another of its receiver's logs, and doesn't have the same two receiver
  times as one.
- No route can make a receiver's logs overlap in true time. Their receiver times may overlap, so a
  second download with wrong true times can store a ping again.
- No route can edit a log, or add or remove pings apart from their log. Every stored ping stays under
  its corrected day.

**Proved about routing and embargoes**

These go by the deployments as they're stored. That registering or correcting one stores the right code,
days and embargo is only tested. That includes ignoring a code's case, and keeping the embargo when a
correction doesn't mention it.

- A code's detections on a day are assigned only to the sole deployment that covers them. They're
  called unclaimed only if none does, and contested only if several do.
- While an embargoed deployment covers a detection, it's in no outsider's summary, track or held list,
  even if their own deployment covers it too. Withdrawing the embargoed one ends that protection, and
  so does changing its code or days to leave the detection out.
- A summary counts each assigned detection in its scope and on its chosen days once, unless it's
  embargoed from the viewer, and counts no other. Its total and each of its groups have the right
  numbers of detections and deployments, and the right first and last times. Reading the days from the
  request is only tested.
- A log's figures count each of that log's assigned detections once, unless it's embargoed from the
  viewer, and count nothing else. They have just those detections' projects, each once and sorted, and
  the latest of their corrected times. Putting the figures beside the right log, and showing the list
  to its owner alone, are only tested.
- Each detection in a track is a stored ping, with its own receiver, place and corrected time. Its
  tag was registered in that animal at that time, and in no other. That a track leaves none out is only
  tested.
- Visits are only looked for in tracks that the viewer may see, and a project's only in its own
  tracks. That no animal or detection is missed, and how detections are flagged and grouped, are only
  tested.
- Each item in a list of held detections is really held, and has the right count, times, reason
  and deployments. Only an administrator is shown unclaimed ones. That the list leaves none out is
  only tested.
- Looking up or listing deployments never returns an embargoed one to an outsider. Looking one up
  fails with the same error as for one that doesn't exist.
- Only a project's members get its overlaps. Each item is a real overlap of one of its deployments,
  with just the first and last shared days, whatever the embargoes and logs. A list that fits on its
  first page leaves none out.

**Proved about access**
- Looking up a token finds only its own user, and nobody if they're suspended.
- A caller's roles come from their stored account. The time that a read checks embargoes against comes
  from the server's clock.
- No route stores a full token for anyone but its caller, or turns a first token into a full one.
- No route lets anyone but a member change a project or its deployments, except that an
  administrator may change a deployment that isn't embargoed. No route lets anyone but a receiver's
  owner add or remove its logs. A member or an owner who has lost that role is refused too, but that
  part isn't proved.

**Checked at every change, and not proved:** only administrators change users or transfer receivers,
only a token's user or an administrator changes it, and nobody else gets a token for a project's
member. A user who is given a token by someone else counts as a new uploader, and a first token is its
user's only one.

**Only tested**
- That each route passes on the request's own caller, time and inputs, and sends what the proved
  functions return. That tracks and lists are in order, and their pages lose and repeat nothing. That
  two logs which meet don't share a ping. A plain model checks those, through generated uploads,
  corrections, embargoes, and changes of members and roles.
- Which detections are suspect, and that each of the rest is in just one visit, whatever the days and the
  size of a page. The model checks those on generated pings near midnights, gaps and the ends of logs.
  A scene checks that no flag, visit or cursor changes with an embargoed detection next to a track.
- That a list of logs follows each change at once, which the model checks after every step. The speed
  of a page with five million detections goes through the built server.
- What a CSV holds. Its limit, and the speed of a project with five million detections, go through the
  built server.
- That nothing else gives an embargoed track away, such as a cursor, a refusal or a write's reply.
  Scenes compare what outsiders get from every route with two different secrets, including when the
  embargo comes after the track was heard, and when two embargoed deployments share a code. Another
  compares the pages and cursors of overlaps. How long a reply takes isn't covered, and Overlaps above
  says what can be learned on purpose.
- That a used idempotency key changes no refusal, for each write and each way to lose access, and that a
  member's retry gets its first reply.
- That a summary's memory doesn't grow with the pings, and that it doesn't spend time on unclaimed ones.
  That it gets 200 however long its read takes, within the 30 seconds. The largest of these go through
  the built server, in the scripts that `slow/run` runs after `stet build`. The gate leaves those out.
- That a first token is refused by every route but its two, that just one of several simultaneous
  exchanges succeeds, and what `exchanged` says.
- That a log within the limit on drift isn't refused for it, and which error one beyond it or from the
  future gets.
- That logs with different pings have different digests, and how a quota is added up.
- That an accepted log or embargo is kept through crashes, power failures and a bad disk, that a log
  is added or removed whole, and that uploads at the same time don't double it.
- That reads stay quick when a code has thousands of deployments, and overlaps when it has 100,000.
  Both go through the built server. Each page reads all of its codes' deployments.
- Signing in, reading and writing JSON, and the largest log, which goes through the built server.
