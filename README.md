# Acoustic Tag Detection Exchange

An HTTP service that routes underwater tag detections to the research projects that tagged the
animals. Receiver owners upload logs, and the service corrects each for its receiver's clock.
Researchers register the days on which each tag was in an animal, and may embargo its track.

A detection belongs to the one deployment that covers its corrected time. If none does or several
do, it's held. That's worked out at every read, so a held detection gets another look as soon as a
deployment is added, corrected or withdrawn.

## Running it

    stet build
    ADMIN_TOKENS=root:choose-a-long-random-token tmp/main

`ADMIN_TOKENS` lists the administrators as `name:token` pairs, with commas between them. `HOST` and
`PORT` default to 127.0.0.1:8080, and `DATA`, the folder for its data, to data/. The data is also
kept in memory: 19 million pings on a million different tag, day and receiver combinations took
about 250 MB, and a summary of them all took 2 seconds.

In another terminal:

    api() { curl -s -H "Authorization: Bearer $TOKEN" "127.0.0.1:8080$@"; }
    field() { python3 -c "import json, sys; print(json.load(sys.stdin)['$1'])"; }

    TOKEN=choose-a-long-random-token
    TOKEN=$(api /users --json '{"name": "Ann", "roles": ["owner", "researcher"]}' | field token)

    PROJECT=$(api /projects --json '{"name": "Salmon"}' | field id)
    FISH=$(api /projects/$PROJECT/deployments --json '{
      "code": "A69-1601-12345", "animal": "Smolt 7", "species": "Salmo salar",
      "first_day": "2026-05-01", "last_day": "2026-12-31", "embargo_until": "2028-01-01"
    }' | field id)

    api /receivers --json '{"serial": "VR2W-101"}'
    api /receivers/VR2W-101/logs --json '{
      "place": {"station": "Weir", "latitude": 44.5, "longitude": -63.5},
      "start": {"receiver_time": "2026-06-01T00:00:00Z", "true_time": "2026-06-01T00:00:00Z"},
      "end": {"receiver_time": "2026-06-11T00:02:00Z", "true_time": "2026-06-11T00:00:00Z"},
      "pings": [{"code": "A69-1601-12345", "receiver_time": "2026-06-06T00:01:00Z"}]
    }'

    api /deployments/$FISH/detections    # one detection, corrected to 2026-06-06T00:00:00.000Z
    api '/summary?by=species'

## Routes
Every route but `GET /healthz` needs a bearer token. A list takes `limit` and `cursor`, and returns
`items` and `next`. An error has an `error` code and a `message`.

| Route | Who | What it does |
|-|-|-|
| `POST /users`, `PUT /users/:id` | Administrator | Adds or changes `{name, roles}`. A new user's reply has their `token` |
| `GET /users` | Administrator | Lists users |
| `POST /users/:id/token` | Administrator | Replaces all of a user's tokens with a new one |
| `GET /me` | User | Shows your id, your roles and your tokens' ids |
| `POST /me/tokens`, `DELETE /me/tokens/:id` | User | Adds or revokes a token. Replace your first, which the administrator has seen |
| `POST /projects` | Researcher | Starts a project `{name}`, with you in it |
| `GET /projects`, `GET /projects/:id` | Everyone | Shows projects and their members |
| `PUT` or `DELETE /projects/:id/members/:user` | Member | Adds or removes a researcher |
| `POST /projects/:id/deployments` | Member | Registers a deployment. `last_day` and `embargo_until` are optional |
| `GET /projects/:id/deployments`, `GET /deployments/:id` | Everyone* | Shows deployments |
| `PATCH` or `DELETE /deployments/:id` | Member, administrator* | Corrects or withdraws one. A null clears an optional field |
| `GET /deployments/:id/detections` | Everyone* | Lists its track, by corrected time |
| `GET /deployments/:id/held` | Everyone* | Lists what another deployment contests, by day and log |
| `GET /held?code=` | Administrator* | Lists all that's unclaimed or contested, or just one code's |
| `POST /receivers` | Owner | Registers a receiver `{serial}` |
| `GET /receivers` | Everyone | Lists receivers and their owners |
| `PUT /receivers/:serial/owner` | Administrator | Transfers it and its logs to `{owner}` |
| `POST /receivers/:serial/logs` | Its owner | Uploads a log. `place` is optional. A new log gets 201, and a repeat 200 |
| `GET /receivers/:serial/logs` | Its owner | Lists its logs' places and comparisons |
| `DELETE /receivers/:serial/logs/:start` | Its owner | Removes the log that has this `start.true_time` |
| `GET /summary`, also under `/projects/:id`, `/deployments/:id` and `/receivers/:serial` | Everyone* | Counts assigned detections. `?by=` groups them by `species`, `project`, `deployment`, `receiver` or `day` |

\* Apart from what's embargoed, which only the project's members see.

## What's proved, and what's tested
The proofs assume that the library's store and its indexes work as documented.

**Proved**
- A corrected time is where steady drift puts it, rounded down to a millisecond. It lies between the
  log's comparisons, and correcting never reverses two pings.
- When a log is read, no ping is filed under any day but that of its corrected time.
- A code's detections on a day are assigned only to the sole deployment that covers them. They're
  called unclaimed only if none does, and contested only if several do.
- The function that hands out detections gives none to someone outside a project whose embargoed
  deployment covers them, even if their own deployment covers them too. It withholds nothing else,
  except unclaimed detections from those who aren't administrators.
- Looking up or listing deployments never returns an embargoed one to an outsider.
- Adding a log changes nothing if its receiver already has one with the same true start.
- No route lets anyone but a member change a project or its deployments, except that an
  administrator may change a deployment that isn't embargoed. No route lets anyone but a receiver's
  owner add or remove its logs.

**Checked at every change:** a receiver's logs don't overlap, pings are only added or removed with
their log, only administrators change users or transfer receivers, and nobody else gets a token for
a project's member.

**Only tested**
- That each route passes the real caller and time to those functions, and that tracks, pages and
  totals are built correctly from their answers, with no ping lost or doubled. A plain model checks
  those. Two scenes also check that outsiders get the same reply from every route, with an
  embargoed track and without it. How long a reply takes isn't covered.
- That an accepted log is kept whole through crashes, power failures and a bad disk, and that
  uploads at the same time don't double it.
- Signing in, reading JSON, and the largest log, which goes through the built server.
