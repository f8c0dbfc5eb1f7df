# Port Manifest Tally Reconciler

An HTTP service that reconciles a voyage's cargo manifests against the terminal's tally sheets. It
follows each bill of lading through its splits and merges, matches the tallied containers to the
final bills, and reports those that landed short, over or unmanifested. Every upload is kept, and
sets off a new reconciliation in the background, where shipping lines take turns.

## Running it

    stet build
    ADMIN_NAME=port ADMIN_PASSWORD='a long password' tmp/main

That makes the first staff account. The server listens on `HOST` and `PORT` (127.0.0.1:8080), and
keeps its data in the folder `DATA` (data/). Here is one voyage, from start to finish:

```sh
api=http://127.0.0.1:8080
field() { python3 -c "import json, sys; print(json.load(sys.stdin)['$1'])"; }
as() { token=$1 path=$2; shift 2; curl -s -H "Authorization: Bearer $token" "$api$path" "$@"; }

# The port's staff make an account for a line's agent, and a key for a terminal.
staff=$(curl -s $api/login --json '{"name":"port","password":"a long password"}' | field token)
as $staff /agents --json '{"name":"ann","password":"another password","line":"MAEU"}'
key=$(as $staff /terminals/T1/keys --json '{"label":"quay","password":"a long password"}' | field key)

# The agent opens a voyage, and uploads its manifest and an amendment.
ann=$(curl -s $api/login --json '{"name":"ann","password":"another password"}' | field token)
id=$(as $ann /voyages --json '{"vessel":"Emma","number":"701E","terminal":"T1"}' | field id)
as $ann /voyages/$id/documents/manifest/first.csv -X PUT --data-binary 'bill,container,packages
A,MSKU0000001,10
A,MSKU0000002,20
B,MSKU0000003,30'
as $ann /voyages/$id/documents/amendment/first.json -X PUT --json '{"steps":[
  {"type":"split","bill":"A","into":[{"bill":"A1","containers":["MSKU0000001"]},
                                     {"bill":"A2","containers":["MSKU0000002"]}]},
  {"type":"merge","bills":["A2","B"],"into":"C"}]}'

# The terminal uploads a hatch's tally.
as $key /voyages/$id/documents/tally/hatch-1.csv -X PUT --data-binary 'container,packages
MSKU0000001,10
MSKU0000003,31
TGHU0000009,5'

sleep 1
as $ann /voyages/$id/discrepancies.csv
```

    container,outcome,final_bill,original_bill,packages_declared,packages_tallied,times_tallied
    TGHU0000009,unmanifested,,,,5,1
    MSKU0000002,short,C,A,20,0,0
    MSKU0000003,over,C,B,30,31,1

| Outcome | The container is |
|-|-|
| `matched` | manifested, and tallied once with the packages that were declared |
| `short` | manifested, and on no tally |
| `over` | manifested, and tallied more than once or with more packages |
| `packages_missing` | manifested, and tallied once with fewer packages |
| `unmanifested` | tallied, and on no bill |

## Routes

| Route | Who | What |
|-|-|-|
| `POST /login`, `/logout`, `/password` | staff, agents | The last takes `password` and `new_password` |
| `POST`, `GET /agents`, `DELETE /agents/:id` | staff | Agents' accounts |
| `POST`, `GET /terminals/:code/keys`, `DELETE …/keys/:id` | staff | Terminals' keys. A key is shown once |
| `POST /voyages` | agents | Opens a voyage for their line |
| `GET /voyages`, `/voyages/:id` | its line, its terminal, staff | Newest first |
| `DELETE /voyages/:id` | staff | Deletes it with its files |
| `PUT /voyages/:id/documents/:kind/:name` | its line for a `manifest` or an `amendment`, its terminal for a `tally` | Uploads a file. Sending it again is safe |
| `DELETE` the same | the same | Withdraws a file, which stays on record but no longer counts |
| `GET` the same, or `/voyages/:id/documents` | its line, staff, and its terminal for tallies | A file as it was sent, or the list |
| `GET /voyages/:id/report` | its line, staff | Totals, and every container by final bill, as JSON |
| `GET /voyages/:id/discrepancies.csv` | its line, staff | Every container that didn't match |
| `GET /healthz` | anyone | Readiness |

The report and the sheet get 409 `reconciling` from an upload until the voyage has been reconciled
again, usually within a second. An error is `{"error": code, "message": text}`. Lists of agents and
voyages take `limit`, and `from`, which is the previous page's `next`. NOTES.md has the finer rules
and the limits.

## What's proved, and what isn't

**Proved,** for any bills and tally lines (src/bills.stet and src/matching.stet):
- Splits and merges never change an original bill's count of containers or of packages, and each
  manifested container is on exactly one final bill.
- Amendments that loop are never accepted.
- Every tallied container is reported once: with the final bill that has it, or as unmanifested if
  none has. Its counts are those of its tally lines.
- A container is short if and only if it's manifested and no tally line has it.

It's also proved that the check on uploads passes only the voyage's own line for its manifests and
amendments, and only its own terminal for its tallies (src/access.stet).

**Checked on every change to the data:** an upload is never altered or lost while its voyage exists,
and a change to a voyage's documents discards its report.

**Only tested:** that a valid amendment is accepted and moves cargo to the bills that it names;
reading the files, gathering a voyage's lines, and writing the report and the sheet; that each route
knows its caller and keeps lines apart; recovery from crashes and disk faults; and fair turns.
test/run.stet runs voyages of the largest size through the built server.
