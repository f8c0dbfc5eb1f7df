# Notes

## Rules that must always hold

1. Every container that was tallied is on exactly one final bill, or is reported as unmanifested.
2. Splitting and merging never changes how many containers and packages an original bill declared,
   and moves cargo only to the bills that the amendment names.
3. A container is called short only if it's manifested and no tally of its voyage has it, even one
   that arrived a moment ago. A tally that's withdrawn doesn't count.
4. A chain of amendments that loops is rejected.
5. No other shipping line sees or changes my voyages. Only my agents write my manifests, amendments
   and corrections, and only the voyage's terminal writes its tallies.
6. An upload that was acknowledged is kept as it was sent, counts once, and gets reconciled, even
   after a crash. A refused file changes nothing.
7. One shipping line's backlog doesn't keep another's voyage waiting behind it.
8. A voyage's report, its sheets and its totals are made from all of its documents that aren't
   withdrawn at that moment, and no others. So the totals are always the report's, and the list of
   voyages says the same as the single voyage. The report names every withdrawn document of its
   voyage, and no other.
9. A terminal learns nothing of a voyage's manifests, amendments and corrections, so its count is
   independent. There are two exceptions:
   - Its list of documents takes longer if the voyage has many of those.
   - It may learn from a 507 that the server is full, and by filling the server on purpose it may
     measure the room that's left. From that it could work out how large the paperwork is, or how
     many of an accepted tally's containers were manifested.
10. Every line of a newly accepted tally is counted, apart from its header and lines with only blank
    cells.
11. No upload takes a line past its limit of entries, and one line's limit never refuses another's
    upload, or a tally.
12. Nothing is corrected unseen. For each original bill, the containers and packages that its
    manifest declared, plus the changes in the record, equal those that the report shows as declared.
    A correction changes only the containers that it names, and never what was tallied.
13. A removed staff account can do nothing, even with a session from before.
14. The server restarts, with the same settings, on whatever it has accepted, and staff can then
    delete voyages.

## Other rules

### Bills and corrections

- Manifests, amendments and corrections take effect in the order that they arrive, and their steps
  and lines in the order that they're written. A step on a bill that doesn't exist yet is refused,
  and so is a withdrawal after which the rest couldn't be followed. Tallies may arrive at any time,
  even before the manifest.
- There's no groupage. A manifest that lists a container twice is refused, and a split names each of
  its bill's containers exactly once. A split into one part renames the bill.
- A later manifest can add only new bills, and containers that aren't manifested at that point. A
  number is free again once it's struck or renumbered.
- A bill is open until it's split or merged away, even if its last container is struck. Only an open
  bill can be amended, and only an open or a new one can be given cargo by a merge or a split. The
  report leaves out a bill while it's empty.
- A bill that's split or merged into itself is a loop, so the parts of a split all need other
  numbers. To keep A's number in a merge, merge just B into A.
- The first line of a correction that doesn't fit gets 409. An add's bill is checked first
  (`unknown_bill`, `bill_replaced`), then that the container to strike, recount or renumber is
  manifested (`unknown_container`), and then that an added container or a new number isn't, even as
  the same container (`container_repeated`).
- An added container's original bill is the one that it's added to, even if an amendment made it.

### Uploads

- A file's name is up to 100 letters, digits, dots, hyphens and underscores, and is used once for
  each kind, even if the file is withdrawn. The same file again gets 200, unless it's withdrawn, and
  anything else gets 409 `name_taken`.
- A file with any fault is refused whole: with 400 if it can't be read or lists nothing, and with 409
  if it doesn't fit the voyage's bills.
- If several of these refusals apply to an upload, it gets the first:
  1. The usual 403 or 404, for a caller who may not upload it.
  2. 400 `partial_file`, even if the range is the whole file or the file is already stored.
  3. 400 for a file that can't be read.
  4. 409 `name_taken`, then `duplicate_file`, which names the other tally, then `voyage_full`, and
     then a 409 about the bills.
  5. 507 `memory`. For a new voyage, that comes after `voyage_exists`.
  6. 403 `over_quota` for `LINE_ENTRIES`, which also comes after any that isn't listed here.

  But without `Content-Range`, a body that isn't UTF-8 gets its 400 before all of them.
- A stored file counts as it was read when it arrived, even if it would be refused now, as a copy of
  a tally would. One that's sent again is read afresh, so it may get 400 though it counts.

### Reading a file

- Sheets are UTF-8 with commas and a header. Columns may come in any order and case, and others are
  ignored, up to 200 in all. Only those that are ignored may share a name. A line has as many cells
  as the header, unless it's empty.
- No cell of a tally or a correction may span lines. A manifest's may, for a description of goods,
  unless its opening quote stands alone as a ditto mark does, with at most spaces between it and the
  next comma or the line's end. Both get 400 `bad_file`, naming the line of the opening quote. Inside
  quotes, a CR by itself is a line break too. A manifest's quote that has text after it, as in
  `"tea`, takes in every line up to its closing quote.
- Container numbers ignore case, spaces and hyphens, and have 1 to 20 letters and digits. They
  needn't follow ISO 6346, and the check digit isn't tested. In a manifest, a tally or a correction
  they need a digit, so a line such as `TOTAL,60` gets 400 `bad_file`, and an old manifest's
  container that has none can be changed only by withdrawing that manifest.
- Bill numbers ignore case, start with a letter or a digit, and have up to 35 of those and `- / . _`.
  A count of packages is 0 to 999,999,999.
- A correction's action may be in any case, and its reason has 1 to 100 characters (Unicode code
  points) once it's trimmed. An unknown action, a needed cell or column that's missing or invalid, or
  a filled cell that the action doesn't use gets 400 `bad_file`, naming the line. A cell that has
  only spaces isn't filled.

### Reports and sheets

- A container that's on two tally lines, even of one sheet, counts as tallied twice.
- A voyage has no report for as long as its uploads come faster than it's reconciled, which for the
  largest is several a second.
- The record is worked out from the documents that count now, so withdrawing one can change the rows
  of another. A row's empty cells are left out of the report's JSON, as a container's are.
- In the discrepancy sheet and the record, a number, a file's name or a reason that a spreadsheet
  would run or change, such as =1+1, 007 or MAR2701, has a ' before it. That doesn't cover a month's
  name in another language, a time such as 5PM, €5 or #N/A.

### Accounts and voyages

- `ADMIN_REMOVE` ignores case and spaces at either end, and an empty one is as if it weren't set.
  It's applied after `ADMIN_NAME`, so a name that's in both ends up removed. It may remove the last
  staff account. If the removal can't be saved, as on a full disk, the server doesn't start.
- An agent works for one line. Their uploads stay when they're removed.
- A line's or a terminal's code is 1 to 16 capital letters and digits. A terminal exists from its
  first key on.
- A line can open a vessel's voyage number only once at each terminal, whatever the case and white
  space of the vessel and the number. That includes spaces with no width. Both are shown as written.
  If older data has copies of a call, each of them works, and the call is open while any of them is.
- Voyages never expire, since claims come months later.

### Limits

- A sheet may have 16 MiB, and an amendment 4 MiB. For each kind of document, a voyage may have 2,000
  files, withdrawn or not, and 100,000 entries in those that aren't withdrawn. A tally's entries are
  its lines. A line may have 100,000 voyages.
- Each line and terminal may have 1 GiB of files, and then gets 403 `over_quota`, and 100,000 files,
  and then gets 507 `too_many_files`. Withdrawn files count toward both. Staff make room by deleting
  voyages.
- Withdrawing a file or deleting a voyage makes room under `LINE_ENTRIES`, and striking a container
  doesn't.
- A file can be sent again or withdrawn even if its line is past `LINE_ENTRIES`, or the server is
  full.
- A tally needs as much of the server's room as if none of its containers were manifested, so that
  its refusal says nothing about them.
