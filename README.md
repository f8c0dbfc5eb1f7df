# Port Manifest Tally Reconciler

When a vessel unloads, the shipping line's manifest and the terminal's tally sheets rarely agree.
This HTTP service finds where they differ. The line's agents upload manifests, amendments that split
or merge bills of lading, and corrections, and the terminal uploads a tally for each hatch. The
service follows each bill to its final form, matches the tallied containers to the final bills, and
reports those that landed short, over or unmanifested. Every upload is kept, and sets off a new
reconciliation in the background, where shipping lines take turns.

## Reconciling a voyage

Build the server and start it. The two settings make the first account for the port's staff.

    stet build
    ADMIN_NAME=port ADMIN_PASSWORD='a long password' tmp/main

It listens on `HOST` and `PORT` (127.0.0.1:8080), and keeps its data in the folder `DATA` (data/).
Before you run it for a real port, read "Memory" below.

In a second shell, this takes one voyage from start to finish. It needs curl and Python.

```sh
api=http://127.0.0.1:8080
field() { python3 -c "import json, sys; print(json.load(sys.stdin)['$1'])"; }
as() { token=$1 route=$2; shift 2; curl -fsS -H "Authorization: Bearer $token" "$api$route" "$@"; }
quietly() { "$@" > /dev/null; }

# The port's staff make an account for a line's agent, and a key for a terminal.
staff=$(curl -s $api/login --json '{"name":"port","password":"a long password"}' | field token)
quietly as $staff /agents --json '{"name":"ann","password":"another password","line":"MAEU"}'
key=$(as $staff /terminals/T1/keys --json '{"label":"quay","password":"a long password"}' | field key)

# The agent opens a voyage, and uploads its manifest and an amendment.
ann=$(curl -s $api/login --json '{"name":"ann","password":"another password"}' | field token)
id=$(as $ann /voyages --json '{"vessel":"Emma","number":"701E","terminal":"T1"}' | field id)
quietly as $ann /voyages/$id/documents/manifest/first.csv -X PUT --data-binary 'bill,container,packages
A,MSKU0000001,10
A,MSKU0000002,20
B,MSKU0000003,30'
quietly as $ann /voyages/$id/documents/amendment/first.json -X PUT --json '{"steps":[
  {"type":"split","bill":"A","into":[{"bill":"A1","containers":["MSKU0000001"]},
                                     {"bill":"A2","containers":["MSKU0000002"]}]},
  {"type":"merge","bills":["A2","B"],"into":"C"}]}'

# The terminal uploads a hatch's tally.
quietly as $key /voyages/$id/documents/tally/hatch-1.csv -X PUT --data-binary 'container,packages
MSKU0000001,10
MSKU0000003,31
TGHU0000009,5'

# Once the voyage has been reconciled, the agent downloads its discrepancies.
sleep 1
as $ann /voyages/$id/discrepancies.csv
```

It prints this sheet:

    container,outcome,final_bill,original_bill,packages_declared,packages_tallied,times_tallied
    TGHU0000009,unmanifested,,,,5,1
    MSKU0000002,short,C,A,20,0,0
    MSKU0000003,over,C,B,30,31,1

Each container has one of five outcomes, and the sheet lists those that didn't match.

| Outcome | The container is |
|-|-|
| `matched` | manifested, and tallied once with the packages that were declared |
| `short` | manifested, and on no tally |
| `over` | manifested, and tallied more than once or with more packages |
| `packages_missing` | manifested, and tallied once with fewer packages |
| `unmanifested` | tallied, and on no bill |

Manifests list only the cargo for this port, so `over` doesn't mean "meant for another port".

## How each voyage stands

The list of voyages shows which need attention, so there's no need to fetch each report.
`GET /voyages/:id` says the same of one.

```sh
as $ann /voyages
```

The reply is one line of JSON, with its own id and time:

    {"items":[{"id":"…","line":"MAEU","terminal":"T1","vessel":"Emma","number":"701E",
               "totals":{"matched":1,"short":1,"over":1,"unmanifested":1,"packages_missing":0},
               "changed_at":"2027-01-07T15:29:27.756Z"}],"next":null}

`totals` is the report's, and is left out while the voyage is being reconciled. `changed_at` is when
a file was last uploaded or withdrawn, and is left out if there are none. A terminal mustn't learn of
the paperwork, so it gets no `totals`, and its `changed_at` covers only the tallies. A refused file,
a file that's sent again, a second withdrawal and a restart don't move `changed_at`.

## Corrections

A correction is a sheet that changes what's manifested from then on, so the manifest and its
amendments needn't be sent again. This one clears the three discrepancies above:

```sh
quietly as $ann /voyages/$id/documents/correction/k1 -X PUT --data-binary 'action,container,bill,packages,reason
recount,MSKU0000003,,31,recounted
add,TGHU0000009,A1,5,left off
strike,MSKU0000002,,,not loaded'

sleep 1
as $ann /voyages/$id/corrections.csv
```

    file,action,container,new_container,bill,original_bill,packages_before,packages_after,reason
    k1,recount,MSKU0000003,,C,B,30,31,recounted
    k1,add,TGHU0000009,,A1,A1,,5,left off
    k1,strike,MSKU0000002,,C,A,20,,not loaded

Every line needs an `action`, a `container` and a `reason`. A column that no line needs may be left
out.

| Action | Also needs | Effect |
|-|-|-|
| `add` | `bill`, `packages` | Puts a container that isn't manifested on an open bill |
| `strike` | nothing | The container is no longer manifested |
| `recount` | `packages` | Sets its declared packages |
| `renumber` | `new_container` | Gives it a number that isn't manifested. It keeps its bills and packages |

The record has a row for each line of the corrections that aren't withdrawn, in order of effect. Its
`bill` had the container, or took it, at that point. Once a correction has been stored, a version
from before corrections can't open the data.

A line can also withdraw a manifest and send another, which leaves no row in the record. So the
report's `withdrawn` has the voyage's withdrawn documents of every kind, as the list of documents
gives them and in its order. They don't count, and neither sheet mentions them.

## Routes

| Route | Who | What |
|-|-|-|
| `POST /login`, `/logout`, `/password` | staff, agents | The last takes `password` and `new_password` |
| `POST`, `GET /agents`, `DELETE /agents/:id` | staff | Agents' accounts |
| `POST`, `GET /terminals/:code/keys`, `DELETE …/keys/:id` | staff | Terminals' keys. A key is shown once |
| `POST /voyages` | agents | Opens a voyage for their line |
| `GET /voyages`, `/voyages/:id` | its line, its terminal, staff | Newest first, with how each stands |
| `DELETE /voyages/:id` | staff | Deletes it with its files |
| `PUT /voyages/:id/documents/:kind/:name` | its line for a `manifest`, an `amendment` or a `correction`, its terminal for a `tally` | Uploads a whole file, so `Content-Range` gets 400 `partial_file`. Sending it again is safe |
| `DELETE` the same | the same | Withdraws a file, which stays on record but no longer counts |
| `GET` the same, or `/voyages/:id/documents` | its line, staff, and its terminal for tallies | A file as it was sent, or the list |
| `GET /voyages/:id/report` | its line, staff | Totals, every container by final bill, the record as `corrections`, and `withdrawn`, in JSON |
| `GET /voyages/:id/discrepancies.csv` | its line, staff | Every container that didn't match |
| `GET /voyages/:id/corrections.csv` | its line, staff | The record of corrections |
| `GET /healthz` | anyone | Readiness |

The port's staff make all accounts and keys, so that a shipping line can't tally its own cargo, or
take more turns by signing up twice.

The report and both sheets get 409 `reconciling` from an upload until the voyage has been reconciled
again, usually within a second. An error is `{"error": code, "message": text}`. Lists of agents and
voyages take `limit`, and `from`, which is the previous page's `next`. NOTES.md has the finer rules
and the limits.

A tally that's sent again under another name gets 409 `duplicate_file`. Only identical bytes are
caught. If the sheet is exported afresh, with so much as another line ending, it counts again and
its containers become over, until one of the two is withdrawn.

## Memory

Every voyage is held in memory until staff delete it. `STET_MEMORY` says how much the server may
use, and is the machine's memory unless you set it.

**Plan for the voyages to take half of `STET_MEMORY`. The server refuses more at five eighths.** The
half is advice, which you follow by setting each line's `LINE_ENTRIES`. The five eighths is a fixed
limit on all lines and terminals together. It's a quarter more than the half, so the lines normally
reach their own limits before the server is full. The rest of the memory is kept so that the server
can restart with the same settings, and staff can log in, read reports and delete voyages. The
largest report needs up to 512 MiB while it's sent, so a small server that's nearly full may answer
503 for it.

### Choosing `LINE_ENTRIES`

`LINE_ENTRIES` limits how many entries each shipping line may have in the manifests, amendments and
corrections that it hasn't withdrawn, over all of its voyages. An entry is a manifest's or a
correction's line, or a bill or container that an amendment names. An upload that would pass the
limit gets 403 `over_quota`. The default is 1,000,000, and anything but a positive whole number, even
an empty value, stops the start. You can lower it at any restart, and no line loses what it has.

To choose it, divide half of `STET_MEMORY` by 500 bytes, and then by the number of lines. So 8 GB and
20 lines allow 400,000, and the default needs about 1 GB of `STET_MEMORY` for each line. A
correction's line fits in those 500 bytes if its reason is a few words, but takes up to 900 with the
longest, so divide by that to be safe from any line. Check that the result covers the containers that
your busiest line lands in the months that you keep voyages, and add memory if it doesn't.

### When the server is full

An upload or a new voyage that would take all the voyages past five eighths of `STET_MEMORY` gets 507
`memory`. That goes for every line and terminal, until staff delete voyages or files are withdrawn.
At each start, the log says how full the server is:

    room: the voyages count as 263 MiB, and may come to 320 MiB

A voyage counts as the memory that it takes once it's reconciled, and never as less than 500 bytes
for each entry. So 512 MiB holds 133 voyages of 5,000 containers, and 4 GiB holds eight times as
many. src/footprint.stet has the details.

| Each | Counts as about |
|-|-|
| Manifested container, with its tally line | 500 bytes, or up to 600 with the longest numbers |
| Container that's only tallied | 250 bytes |
| Voyage, and each of its files | 2 KB, and 1.2 KB |

Tallies don't count toward `LINE_ENTRIES`, so a terminal can fill the server however you set it. The
lines can too, if you allow them more than is advised above. With the advised limit, they can only if
most voyages have under 50 containers or so, or most entries are in corrections that each add over
32,000 containers with the longest numbers.

### Recovering data that an earlier version overfilled

1. Stop the server, and copy `DATA`. An earlier version can't open it once this one has used it.
2. Start this version with twice the `STET_MEMORY`, on a larger machine if need be. The usual setting
   is often enough, but not if the server exits, or staff get 503 or 507.
3. As staff, delete old voyages until they count as less than five eighths of the usual setting.
   That's about half of them. Restart to see the new count.
4. Start the server with the usual setting.

Delete voyages in the same way before you lower `STET_MEMORY`.

## Replacing a staff account

`ADMIN_PASSWORD` is used only when an account is made, and each `ADMIN_NAME` makes one only once. So
a new value doesn't change a password: its owner does that with `POST /password`. If someone leaves,
or a password is lost or stolen, start the server with a new name, and remove the old one:

    ADMIN_NAME=port2 ADMIN_PASSWORD='another long password' ADMIN_REMOVE=port tmp/main

That removes `port` for good and ends its sessions, before any request is served. A name that isn't
a staff account's, even an agent's, removes nothing. The log says which happened, and the server
starts either way, so the setting can stay. The agents and terminals' keys that the account made
keep working. If its owner may have kept their passwords or keys, replace those too.

## What's proved, and what isn't

How bills are followed and containers are matched is proved for every input, and so are the rules on
stored data and replies that are listed below. Reading the files, the limits, and that background
work gets done are only tested. `stet prove --thorough` checks the proofs, and
`stet test --thorough --scripts` runs the tests.

The proofs cover the work between reading a file and writing a reply as JSON or CSV. So they can't
tell if a file was misread: a stray quote in a manifest can hide its next lines, as NOTES.md says.
They assume that Stet's libraries, such as the store, work. They don't rule out a request that fails
with a panic and saves nothing.

**Proved of any manifests, amendments, corrections and tally lines** (src/bills.stet,
src/open_bills.stet, src/fixes.stet, src/matching.stet):
- Splits and merges never change an original bill's count of containers or of packages. Each
  manifested container ends on exactly one final bill, the one that the steps name, with the
  packages that were declared or last corrected for it.
- Amendments that loop are never accepted.
- The check on a manifest, an amendment or a correction passes it if and only if it keeps NOTES.md's
  rules on bills, which src/bill_model.stet spells out. Apart from loops, it's only tested that an
  upload or a withdrawal that would break those rules is refused.
- A correction does what its lines say, and changes no container that it doesn't name. It never
  changes what was tallied.
- For each original bill, the containers and packages that its manifest declared, plus the changes
  in the record of corrections, equal those on the final bills.
- Every container that's manifested or tallied is reported once, and no other is: with its final
  bill, or as unmanifested if it has none. Its counts are those of its tally lines.
- A container is short if and only if it's manifested and no tally line has it.

**Proved of the stored data, for every route and background job** (src/state_rules.stet,
src/state_model.stet):
- A stored report is the one for all of that voyage's documents that aren't withdrawn, and no
  others.
- The record has one row for each line of the voyage's corrections that aren't withdrawn, in order,
  with the container's bills and packages at that point.
- A document counts once, unless it's withdrawn, and then not at all. Its file is kept as long as
  its voyage is, and what was read from it is never edited.
- A tally is never added while another with the same SHA-256 hash counts for its voyage.
- No voyage has amendments that loop.
- A voyage that has no report is on the list of those to be reconciled, under its own line.
- A voyage is opened only by an agent of its line, and not while that line has the same vessel and
  number open at that terminal. Only staff change or delete a voyage, or change agents.

These hold of a store that starts empty. Rows that an earlier version saved aren't examined.

**Proved of replies** (src/reports.stet, src/documents.stet, src/voyages.stet, src/privacy.stet,
src/access.stet):
- The report has one row for each container of the stored report, under its final bill or as
  unmanifested. The discrepancy sheet has one for each that didn't match. Every row says what was
  found. The totals count the containers that have each outcome.
- The report's `withdrawn` has each of the voyage's withdrawn documents, as it's stored, and no
  other. Their order, and that none comes twice, are only tested.
- A voyage's `totals` are those of the report for the documents that count now. They're left out
  if and only if it's waiting to be reconciled, or a terminal asks.
- A voyage's `changed_at` is the latest upload or withdrawal among its documents, or for a terminal
  among its tallies, and is left out only if there's none.
- Another line or terminal that asks for a voyage, its documents, its report or either sheet gets
  the same answer as if the voyage didn't exist. So does one that uploads or withdraws a file.
- A terminal learns nothing of its voyage's manifests, amendments and corrections by asking for
  them, for the report, for either sheet or for the voyage itself.
- Only the voyage's own line may upload or withdraw its manifests, amendments and corrections, and
  only its own terminal its tallies.

These last three are proved of the checks and replies that the routes use. It's only tested that each
route does use them, for the right caller, and that those who may read something do get it. The
proofs also leave out the list of voyages, a terminal's list of documents, the replies that it gets
about its own tallies, and how long a reply takes.

**Checked at run time:**
- Every change is checked against four more rules. Only a voyage's line writes its paperwork, and
  only its terminal's keys its tallies. Only staff add terminals. A line has at most 100,000 voyages.
  A change to a voyage's documents discards its report, even one that's under way.
- When a report is saved, its documents are compared with the stored ones, and an upload's id is
  compared with those of the voyage's other documents. The proofs about stored data rely on both.

**Only tested:**
- That files are read rightly, and that no quote hides a tally's lines.
- That an upload gets the right refusal, and that the record's `file` is the name that a correction
  was uploaded under.
- That a spreadsheet wouldn't run or change a cell of either sheet.
- That uploads take effect in the order that they arrived, that a valid upload or withdrawal is
  accepted and saved, and that a refused file changes nothing.
- That the list and the single voyage both send `totals` and `changed_at`, and that neither field
  changes on a restart, or when a file is sent or withdrawn again.
- That the report's containers are in order, and that the JSON and CSV have just the rows that were
  proved. src/model.tests compares whole reports and sheets with a plain model, after generated
  uploads, withdrawals and power losses. It also adds up each original bill from the manifests and
  the record that's sent, and compares that with the report.
- That a removed staff account can do nothing, and that any upload with `Content-Range` is refused.
- That a vessel and a number are the same if their spellings differ only in spacing and case.
- That the lists of voyages and documents show nothing that's hidden from the caller.
- That a waiting voyage does get reconciled, even after a crash or a disk fault, and that lines take
  turns.
- That the limits on a file, a voyage and a line hold. src/quotas.tests compares each line's room
  with a plain model, and test/run.stet takes voyages and a line to their largest sizes on the built
  server.
- That a full server restarts, lets staff delete voyages, and has taken all that the advice on
  `LINE_ENTRIES` allows. The limit rests on measured sizes, so test/full_memory.stet and
  test/memory_shapes.stet fill and restart the built server. The scripts in slow/ do so with more
  memory and more rows, and are run by hand.
- That a page of 200 voyages of 5,000 containers comes within a second. It takes about 25 ms. Totals
  are counted on each request, so that grows with the page's containers, to 0.3 s for 21 million.
- That each line and each terminal has its own quota of files. The tests use small quotas. The real
  ones, of 1 GiB and 100,000 files, are server/attachments' defaults, and no test here reaches them.
