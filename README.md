# Acoustic Tag Detection Exchange

Fish researchers implant tags that ping a code, and underwater receivers log each ping that they hear.
Those receivers often belong to strangers. This HTTP service takes in their logs, corrects each
receiver's clock, and gives every detection to the project that tagged the animal.

Three kinds of people use it, and each signs in with a token.

- **A researcher** belongs to projects, and registers *deployments*. A deployment says that a tag was in an
  animal from one day through another, and the detections from those days are its *track*. An *embargo*
  hides a deployment and its track from everyone outside the project until a chosen day, even in totals.
- **An owner** registers receivers and uploads their logs. A log compares the receiver's clock with the true
  time at its start and its end, and the service assumes that the clock drifted steadily in between.
- **An administrator** adds users and transfers receivers, and can't see through an embargo.

Codes get reused, so a detection is *assigned* to the one deployment that covers its corrected time.
Otherwise it's *held*, as *unclaimed* if no deployment covers it and as *contested* if several do. That's
worked out at every read, so a held detection gets another look as soon as a deployment changes. All days
are in UTC.

## From a tag and a log to a track
Build the server and start it.

```sh
stet build
ADMIN_TOKENS=root:choose-a-long-random-token tmp/main
```

`ADMIN_TOKENS` lists the administrators as `name:token` pairs, with commas between them. The server listens
on 127.0.0.1:8080 and keeps its data in data/, unless you set `HOST`, `PORT` or `DATA`.

Run the rest in another terminal, with curl and Python 3. First the administrator adds Ann, a researcher,
and Olga, an owner. A new user gets a *first token*, which they exchange for a full one.

```sh
api() { curl -s -w '\n' -H "Authorization: Bearer $1" "127.0.0.1:8080$2" "${@:3}"; }
field() { python3 -c "import json, sys; print(json.load(sys.stdin)['$1'])"; }

ADMIN=choose-a-long-random-token
FIRST=$(api $ADMIN /users --json '{"name": "Ann", "roles": ["researcher"]}' | field token)
ANN=$(api $FIRST /me/tokens -X POST | field token)
FIRST=$(api $ADMIN /users --json '{"name": "Olga", "roles": ["owner"]}' | field token)
OLGA=$(api $FIRST /me/tokens -X POST | field token)
```

A real user should also check that the exchange's reply has `"exchanged":true`, as [Tokens](#tokens) explains.

Ann starts a project, and registers the tag that she put in a young salmon. She embargoes its track.

```sh
PROJECT=$(api $ANN /projects --json '{"name": "Salmon"}' | field id)
FISH=$(api $ANN /projects/$PROJECT/deployments --json '{
  "code": "A69-1601-12345", "animal": "Smolt 7", "species": "Salmo salar",
  "first_day": "2026-05-01", "last_day": "2026-12-31", "embargo_until": "2099-01-01"
}' | field id)
```

Olga registers her receiver and uploads its log. Its clock gained two minutes in ten days.

```sh
api $OLGA /receivers --json '{"serial": "VR2W-101"}' | field serial
api $OLGA /receivers/VR2W-101/logs -o /dev/null -w '%{http_code}\n' --json '{
  "place": {"station": "Weir", "latitude": 44.5, "longitude": -63.5},
  "start": {"receiver_time": "2026-06-01T00:00:00Z", "true_time": "2026-06-01T00:00:00Z"},
  "end": {"receiver_time": "2026-06-11T00:02:00Z", "true_time": "2026-06-11T00:00:00Z"},
  "pings": [{"code": "A69-1601-12345", "receiver_time": "2026-06-06T00:01:00Z"}]
}'
```
```text
VR2W-101
201
```

Ann reads the track. The ping came halfway through the log, so its time is corrected by one minute. It's
marked as suspect because that receiver has no other detection of the fish within an hour of it.

```sh
api $ANN /deployments/$FISH/detections | python3 -m json.tool
```
```text
{
    "items": [
        {
            "time": "2026-06-06T00:00:00.000Z",
            "receiver": "VR2W-101",
            "receiver_time": "2026-06-06T00:01:00.000Z",
            "place": {
                "station": "Weir",
                "latitude": 44.5,
                "longitude": -63.5
            },
            "suspect": true
        }
    ],
    "next": null
}
```

Ann's summary counts that detection. Olga's doesn't, because of the embargo.

```sh
api $ANN /summary
api $OLGA /summary
```
```text
{"total":{"detections":1,"deployments":1,"first":"2026-06-06T00:00:00.000Z","last":"2026-06-06T00:00:00.000Z"},"groups":[]}
{"total":{"detections":0,"deployments":0},"groups":[]}
```

## Routes
Every route but `GET /healthz` needs a bearer token. An error has an `error` code and a `message`. A list
returns `items` and `next`. It takes a `limit` from 1 to 1,000, which is 100 by default, and a `cursor`,
which is the `next` of the page before.

A write, other than an upload, takes an `idempotency-key` header. For a day, a retry with that key gets
the first reply and isn't done again. Whoever may not make the write gets the refusal that a new key would.

| Route | Who | What it does |
|-|-|-|
| `POST /users`, `PUT /users/:id` | Administrator | Adds or changes `{name, roles}`. A new user's reply has their first `token` |
| `GET /users` | Administrator | Lists users |
| `POST /users/:id/token` | Administrator | Resets a user, which replaces all of their tokens with a first token |
| `GET /me` | User | Shows your id, your roles and your tokens' ids |
| `POST /me/tokens`, `DELETE /me/tokens/:id` | User | Adds or revokes a full token. Adding one revokes a first token, and `exchanged` says whether it did |
| `POST /projects` | Researcher | Starts a project `{name}`, with you in it |
| `GET /projects`, `GET /projects/:id` | Everyone | Shows projects and their members |
| `PUT` or `DELETE /projects/:id/members/:user` | Member | Adds or removes a researcher |
| `POST /projects/:id/deployments` | Member | Registers a deployment, which covers both its first and last days. `last_day` and `embargo_until` are optional |
| `GET /projects/:id/deployments`, `GET /deployments/:id` | Everyone* | Shows deployments. The list goes by `first_day` |
| `PATCH` or `DELETE /deployments/:id` | Member, administrator* | Corrects or withdraws one. A null clears an optional field |
| `GET /projects/:id/overlaps` | Member | Lists where its deployments share a code and days with others |
| `GET /deployments/:id/detections` | Everyone* | Lists its track, by corrected time. It takes `from` and `to` |
| `GET /deployments/:id/visits`, `GET /projects/:id/visits` | Everyone* | Lists where its animals stayed, and for how long |
| `GET /deployments/:id/held` | Everyone* | Lists what another deployment contests, by day and log |
| `GET /held?code=` | Administrator* | Lists all that's unclaimed or contested, or just one code's |
| `POST /receivers` | Owner | Registers a receiver `{serial}` |
| `GET /receivers` | Everyone | Lists receivers and their owners |
| `PUT /receivers/:serial/owner` | Administrator | Transfers it and its logs to `{owner}` |
| `POST /receivers/:serial/logs` | Its owner | Uploads a log. `place` is optional. A new log gets 201, and a repeat of your own 200 |
| `GET /receivers/:serial/logs` | Its owner | Lists its logs' places and comparisons, with figures for what each contributed* |
| `DELETE /receivers/:serial/logs/:start` | Its owner | Removes the log that has this `start.true_time` |
| `GET /summary`, also under `/projects/:id`, `/deployments/:id` and `/receivers/:serial` | Everyone* | Counts assigned detections. `?by=` groups them by `species`, `project`, `deployment`, `receiver` or `day`. It takes `from` and `to` |

"Everyone" is an administrator, or a user with a full token.

\* Apart from what's embargoed, which only the project's members see or change.

## What's proved, and what's only tested
The compiler proves these for every input.

- **Clocks.** A corrected time is where steady drift puts it, rounded down to a millisecond. No route can
  store a new log that drifts beyond the limit, or that ends more than 24 hours in the future.
- **Logs.** Once a log's JSON has been read, a new log is stored with all of its pings, and removing it
  removes just those. Sending it again changes nothing. No route can edit a log, or make two of a
  receiver's logs overlap in true time.
- **Routing.** A detection is only assigned to the one deployment that covers it. Each detection in a track is
  a stored ping at its corrected time, and each item in a held list is really held.
- **Embargoes.** While an embargoed deployment covers a detection, that detection is in no outsider's track,
  summary, held list or log's figures. Visits are only looked for in tracks that the caller may see, and
  looking up or listing deployments never shows an outsider an embargoed one.
- **Counts.** A summary, and a log's figures, count each assigned detection that they're asked about once,
  unless it's embargoed from the caller, and count no other.
- **Overlaps.** Only members get a project's overlaps. Each is real and has the right first and last days,
  and a list that fits on its first page leaves none out.
- **Access.** No route lets anyone but a member change a project or its deployments, except that an
  administrator may change a deployment that isn't embargoed. Only a receiver's owner can add or remove its
  logs, and no route stores a full token for anyone but its caller.

The proofs go by the deployments as they're stored, and assume that the library's store works as
documented. Several assume that the stored logs follow the rules above, which isn't checked when they're
loaded from disk. They say nothing of a request that panics or runs out of time, which gets an error.

The server checks a few more rules at every change, without a proof. For example, only an administrator
changes users or transfers receivers, and nobody else gets a token for a project's member.

Everything else is only tested, much of it against a plain model of the exchange. That includes:

- Each route passes on the right caller, time and inputs, and sends what the proved code returns. So it's
  only tested that a deployment is stored with the code, days and embargo that were sent, and that a log's
  figures are put beside the right log and shown to its owner alone.
- Tracks, held lists and visits leave nothing out, lists are in order, and pages lose and repeat nothing.
- The right detections are suspect, and visits and CSV files are made correctly.
- No cursor, refusal or idempotency key gives away an embargoed track. How long a reply takes isn't covered.
- A first token works on just two routes, and a member or an owner who has lost that role is refused.
- A repeated log is told from a different one by its pings, and quotas are added up correctly.
- An accepted log or embargo outlasts crashes, power failures and a bad disk, and uploads at the same time
  don't double a log.
- Large reads stay quick, and a summary's memory doesn't grow with the pings.

`stet prove` runs the proofs, and `stet test --scripts` runs the tests. The largest summaries are left to
`slow/run`, which needs `stet build` first. NOTES.md has the rules that must always hold, and the quotas.

## Details and warnings
### Logs and clocks
A receiver's clock may be off by any steady amount. But a log gets 400 `implausible_drift` if the time
between its comparisons differs on the two clocks by more than ten minutes plus a thousandth of the true
span, which is 24 min 24 s in ten days. It gets 400 `future_log` if its last true time is more than 24 hours
after the server's clock. **Any other slip that's smaller, or the same in both comparisons, can't be noticed.**

A log is also refused if it has a ping outside its comparisons, or partly repeats another, as a second
download does if the receiver wasn't cleared. Send only what came after the earlier log, or remove that one
first, which is also how to correct a log. The service can't tell a second download with wrong true times
from a receiver whose clock was reset. **So if those times miss the first log's, its pings are stored again.**

### What each log contributed
Each item in an owner's list of logs has three figures, which are worked out at every read.

| Field | What it is | If there are none |
|-|-|-|
| `detections` | How many of the log's detections are assigned. Suspect ones count, and held ones don't | 0 |
| `projects` | The ids of the projects that they went to, each once, sorted | `[]` |
| `last_detection` | The latest of their corrected times | null |

**All three leave out tracks that are embargoed from the owner,** until the embargo ends. So a receiver
that seems to have gone quiet may have been hearing only embargoed or unclaimed tags.

### Summaries
A summary takes `from` and `to` as a track does. They're days by corrected time, both are included, and
either may be left out. The total and every group then cover just those days.

### Suspect detections and visits
A detection in a track is `suspect` unless the same track has another on the same receiver, at most an
hour before or after it by corrected time. Suspect detections stay in tracks and summaries.

A visit is a run of a track's detections at one station, each at most `gap` seconds after the one
before. It has `deployment`, `code`, `animal`, `species`, `station`, `latitude`, `longitude`,
`receivers`, `arrived`, `left` and `detections`. Its place is its first detection's, or three nulls. A
project's visits are ordered by code, then deployment id, then time. Flags and visits are worked out at
every read, so they follow each change to a log or a deployment.

**A station is known by its exact name, so two places with one name count as one,** whoever named them.
A receiver's logs without a place count as one unnamed station of its own.

| Option | What it does |
|-|-|
| `gap` | From 1 to 86,400, and 3,600 by default. It doesn't change what's suspect |
| `suspects=keep` | Keeps the suspect detections, which are otherwise left out of visits |
| `from`, `to` | UTC days, both included. Gives each visit that has a detection on them, whole. A track takes them too |
| `format=csv` | Gives the whole list as `text/csv`, or 400 `too_many_visits` if that's over 200,000 |

In a CSV, a name that a spreadsheet would run as a formula gets a leading apostrophe. Import the file as
UTF-8, with commas as its only separator. A spreadsheet that splits it at semicolons could still run
the middle of a name.

### Overlaps
Any researcher may register any code, and the service can't know whose tag it is. Where two
deployments share a code and a day, that day's detections are held. If either is embargoed, they're
hidden from everyone outside its project, so a track can empty with nothing in its held list.

`GET /projects/:id/overlaps` shows members the clash, whatever the embargoes. It has an item
`{deployment, code, project, first_day, last_day}` for each of their deployments and each project,
theirs included, that overlaps it. The days are the first and last that are shared, with gaps between
them left unsaid, and `last_day` is null if the sharing never ends. Items are ordered by code, then
deployment, then project.

The projects have to settle it between themselves. An administrator can't see or change an embargoed
deployment, and suspending its author doesn't lift it. Any researcher can also learn which project
uses a code, and on which days, by registering it too. An embargo still hides the deployment's id,
animal, species, embargo day and detections.

**Withdrawing an embargoed deployment ends its protection,** and so does changing its code or days to leave
a detection out. Another deployment that covers the detection may then show it to everyone.

### Made-up pings
Any owner can upload pings of any code, and a project can't set them aside. To clear them, an
administrator transfers the receiver to an owner who then removes the log. **So an administrator can have
any log removed,** even one that has an embargoed track's detections.

### Tokens
A token that an administrator issues, for a new user or by a reset, is a *first token*. It only works
for `GET /me` and `POST /me/tokens`, and gets 403 `first_token` elsewhere. `POST /me/tokens` returns a
full token and revokes the first in the same step. Tokens from before this rule are all full, so
replace any of those that an administrator has seen.

Nothing stops an administrator from making that exchange themself. Its reply has `exchanged`, which is
true only if it revoked a first token. **If you're a new user, or have just been reset, raise the alarm
if `exchanged` is false,** or if your first token gets 401. Either means that someone else may hold a
full token for your account. If the exchange's reply is lost, you need a reset.

A project's member can't be reset, and any researcher can add another to a project without consent.
If that blocks a reset, the administrator suspends the account and makes another.

## Measured limits
The data is kept in memory as well as on disk. 19 million pings on a million different combinations of tag,
day and receiver took about 250 MB. 67 million on as many combinations took 3.4 GB, and 4 minutes to start.

With five million detections on one page of logs, that page took 0.2 seconds if each tag had five pings a
day, and up to 1.3 seconds if each had one. With 800 animals and five million detections, the slowest page
or CSV of visits took about 2 seconds. Each page of overlaps reads all of its codes' deployments.

Unclaimed pings never make a summary fail. Enough assigned data does, since a read gets 504 after 30
seconds. The time goes by how many combinations of tag, day and log there are on the chosen days, and by
how many deployments there are, heard or not. These were measured on four cores:

| Assigned data | A summary of it all |
|-|-|
| 20,000 tags, in 13 million combinations | 7 seconds |
| The same tags in 25 million | 15 seconds |
| The same tags in 67 million | 504, so the limit is about 50 million. One month of them took 0.7 seconds |
| A million deployments, each heard once | 7 seconds, or 8 by deployment |
| Three million | 25 seconds, and by deployment just at the limit |

Past that, ask for fewer days, or for one project at a time.
