# Ethernet availability reports

An HTTP service that turns frame-loss samples into monthly availability reports for Ethernet circuits. A carrier's collectors upload samples, background jobs label each interval, and the customer's engineers read, watch and export the reports. NOTES.md has the choices that were made where SPEC.md is silent.

## Running it

    stet build
    tmp/main

It listens on `HOST`:`PORT` (127.0.0.1:8080) and keeps its data in the folder `DATA` (data). `MAX_SAMPLES` is how many samples each tenant may store (10 billion).

    url=http://127.0.0.1:8080
    field() { python3 -c "import json, sys; print(json.load(sys.stdin)['$1'])"; }

    # A carrier signs up, adds a circuit and makes a key for its collector.
    token=$(curl -s $url/join --json '{"name": "carrier", "password": "a long password"}' | field token)
    circuit=$url/circuits/$(curl -s $url/circuits --oauth2-bearer $token --json '{"name": "Leeds to York",
      "interval_seconds": 60, "rule": {"loss_threshold": 0.1, "run_length": 2}}' | field id)
    key=$(curl -s $url/keys --oauth2-bearer $token \
      --json '{"label": "probes", "password": "a long password"}' | field key)

    # The collector uploads a batch.
    curl -s $circuit/samples --oauth2-bearer $key --json '{"samples": [
      {"start": "2026-12-01T00:00:00Z", "sent": 600, "lost": 0},
      {"start": "2026-12-01T00:01:00Z", "sent": 600, "lost": 300},
      {"start": "2026-12-01T00:02:00Z", "sent": 600, "lost": 600}]}'

    # A moment later, December is 33.333333% available.
    sleep 1
    curl -s $circuit/reports/2026-12 --oauth2-bearer $token
    curl -s "$circuit/reports/2026-12/periods?label=unavailable" --oauth2-bearer $token
    curl -s $circuit/reports.csv --oauth2-bearer $token

## Routes

Times are RFC 3339, and a month is written 2026-12. A *viewer* is a circuit's tenant, or an account that it's shared with.

| Route | Who | What it does |
|-|-|-|
| `POST /join`, `/login` | anyone | Takes a `name` and a `password`, and returns a bearer `token`. `POST /logout` ends it |
| `POST /keys`, `GET /keys`, `DELETE /keys/:id` | tenant | Collectors' keys |
| `POST /circuits` | tenant | Adds a circuit |
| `GET /circuits`, `/circuits/:id` | viewer | The circuits that the caller may see |
| `GET /healthz` | anyone | Says that the server is up |

These are under `/circuits/:id`:

| Route | Who | What it does |
|-|-|-|
| `POST /samples` | tenant, collector | Saves a batch |
| `PUT /rule` | tenant | Sets `loss_threshold` and `run_length`, and reprocesses every month |
| `GET /viewers`, `PUT` and `DELETE /viewers/:name` | tenant | Shares the circuit |
| `POST /maintenance`, `DELETE /maintenance/:window_id` | tenant | Declares a window (`start`, `end` and a `note`), or withdraws it |
| `GET /maintenance` | viewer | The windows, and when each was declared |
| `GET /reports`, `/reports/:month`, `/reports.csv` | viewer | Monthly figures. `is_current` is false while a recomputation may still change them |
| `GET /reports/:month/periods` | viewer | Stretches of intervals with the same reason. `?label=unavailable` filters them |
| `GET /reports/:month/intervals`, `…/intervals.csv` | viewer | Each interval's label, reason and frames |
| `GET /events` | viewer | Server-sent events: `changed` at once, and when a recomputation finishes |

A long list takes a `limit` of up to 1,000 and returns `next`. Pass that as `from` for periods and intervals, and as `cursor` for circuits and windows.

| Label | Reason | The interval |
|-|-|-|
| available | `clean` | isn't lossy |
| available | `brief_loss` | is lossy, in a run too short to start an outage |
| unavailable | `lossy` | is lossy, during an outage |
| unavailable | `awaiting_recovery` | is clean, in a run too short to end the outage |
| excluded | `maintenance` | overlaps a window |
| excluded | `no_sample` | has no sample |

## How sure it is

**Proved,** for the functions that compute a month:
- An interval is lossy exactly when its loss ratio exceeds the threshold.
- Each interval gets one label. It's excluded if it's in maintenance or has no sample. Otherwise it's unavailable from the start of a long enough lossy run until the start of a long enough clean one.
- Its reason is the one in the table above.
- Filling gaps changes no other interval's label before the start of the first run that it completes.
- A month that's given how the last one ended, and the intervals just after it, has the same downtime as in the circuit's whole history.
- An interval is in maintenance exactly when one of the windows' ranges of intervals has it.
- The figures count every interval once. The percentage is rounded down, and is 100 only if no interval is unavailable.
- Labels read back the same from the packed form in which they're stored.

**Checked on every change:** only a tenant and its collectors change its rows, and a stored sample is never changed or removed.

**Only tested:** feeding those functions, which means turning times into intervals and months, reading the right samples and windows, and recomputing every month that a change affects. A plain model checks that through the whole server, with crashes and disk faults. Also only tested are turns among tenants, who may see what on each route, the JSON and CSV, and live events.
