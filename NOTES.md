# Notes

## Open questions about the spec

- May a terminal that fills the server on purpose measure the room that's left? It may learn that the
  server is full. But by finding that point again and again, it could work out how large the
  paperwork is, or how many of an accepted tally's containers were manifested. Any limit that lines
  and terminals share allows the first, and the second is the price of taking all that the advice on
  `LINE_ENTRIES` allows. So neither is hidden.

## Rules that must always hold

1. Every container that was tallied is on exactly one final bill, or is reported as unmanifested.
2. Splitting and merging never changes how many containers and packages an original bill declared.
3. A container is called short only if it's manifested and no tally of its voyage has it, even one
   that arrived a moment ago.
4. A chain of amendments that loops is rejected, and changes nothing.
5. No other shipping line sees or changes my voyages. Only my agents write my manifests, amendments
   and corrections, and only the voyage's terminal writes its tallies.
6. An upload that was acknowledged is kept as it was sent, counts once, and gets reconciled, even
   after a crash.
7. One shipping line's backlog doesn't keep another's voyage waiting behind it.
8. A report or a sheet is made from all of its voyage's documents that aren't withdrawn, and no
   others. An amendment moves cargo only to the bills that it names.
9. A terminal learns nothing of a voyage's manifests, amendments and corrections, so its count is
   independent. This doesn't cover timing: its list of documents takes longer if the voyage has many
   of those. It may also learn from a 507 that the server is full.
10. Every line of a newly accepted tally is counted, apart from its header and lines with only blank
    cells.
11. No upload takes a line past its limit of entries, and one line's limit never refuses another's
    upload, or a tally.
12. A refused file changes nothing.
13. Nothing is corrected unseen. For each original bill, the containers and packages that its
    manifest declared, plus the changes in the record, equal those that the report shows as declared.
14. A correction changes only the containers that it names, and never what was tallied.
15. The totals that a voyage shows are those that its report would give at that moment, never an
    earlier report's.
16. The list of voyages and the single voyage say the same.
17. A report names every withdrawn document of its voyage, and no other.
18. A removed staff account can do nothing, even with a session from before.
19. The server restarts, with the same settings, on whatever it has accepted, and staff can then
    delete voyages.

## Other rules

- A container is *over* if it's manifested, and was tallied more than once or with more packages than
  were declared. It's *unmanifested* if no bill has it. Manifests list only the cargo for this port,
  so "over" doesn't mean "meant for another port".
- A container that lands with too few packages isn't short, since it was tallied. It's
  `packages_missing`.
- There's no groupage. A manifest that lists a container twice is refused, and a split moves whole
  containers.
- A bill that's split or merged into itself is a loop, so the parts of a split all need other
  numbers. To keep A's number in a merge, merge just B into A.
- The port's staff make all accounts and keys, so that a shipping line can't tally its own cargo, or
  take more turns by signing up twice.
- The last report isn't sent while a new one is made. So a voyage has no report for as long as its
  uploads come faster than it's reconciled, which for the largest is several a second.
- A voyage's `totals` are left out while it's being reconciled, and the request still gets 200. A
  terminal never gets them.
- A voyage's `changed_at` is the latest `uploaded_at` or `withdrawn_at` of the documents that the
  caller may list, so a terminal's covers only tallies. It's left out if there are none. A refused
  file, a file that's sent again, a second withdrawal and a restart don't move it.
- Manifests, amendments and corrections take effect in the order that they arrive, and their steps
  and lines in the order that they're written. A step on a bill that doesn't exist yet is refused.
  Tallies may arrive at any time, even before the manifest.
- A file with any fault is refused whole, and isn't kept: with 400 if it can't be read or lists
  nothing, and with 409 if it doesn't fit the voyage's bills.
- An upload that has `Content-Range` gets 400 `partial_file`, even if the range is the whole file or
  the file is already stored. A caller who may not upload it gets their usual refusal instead.
- A later manifest can add only new bills, and containers that aren't manifested at that point. A
  number is free again once it's struck or renumbered.
- A bill that has been split or merged away can't be amended again, or be given cargo. A bill that's
  still open can be given more, by a merge or a split.
- A split names each of its bill's containers exactly once. A split into one part renames the bill.
- A correction's line needs an action, in any case, a container, and a reason of 1 to 100 characters
  (Unicode code points) once it's trimmed. An unknown action, a needed cell or column that's missing
  or invalid, or a filled cell that the action doesn't use gets 400 `bad_file`, naming the line. A
  cell that has only spaces isn't filled.
- The first line of a correction that doesn't fit gets 409. An add's bill is checked first
  (`unknown_bill`, `bill_replaced`), then that the container to strike, recount or renumber is
  manifested (`unknown_container`), and then that an added container or a new number isn't, even as
  the same container (`container_repeated`).
- An added container's original bill is the one that it's added to, even if an amendment made it.
- A bill whose last container is struck stays open, so it can be given cargo or merged. The report
  leaves it out while it's empty.
- The record is worked out from the documents that count now, so a withdrawal can change its rows.
  A row's empty cells are left out of the report's JSON, as a container's are.
- A file's name is up to 100 letters, digits, dots, hyphens and underscores, and is used once for
  each kind, even if the file is withdrawn. The same file again gets 200, unless it's withdrawn, and
  anything else gets 409.
- A tally under a new name gets 409 `duplicate_file` if its bytes equal those of another tally of the
  voyage that isn't withdrawn. The message names that file. This comes before `voyage_full`.
- A withdrawn tally is no longer one of the voyage's tallies, so its containers may become short.
- No manifest, amendment or correction can be withdrawn if the rest couldn't then be followed.
- Sheets are UTF-8 with commas and a header. Columns may come in any order and case, and others are
  ignored, up to 200 in all. Only those that are ignored may share a name. A line has as many cells
  as the header, unless it's empty.
- No cell of a tally or a correction may span lines. A manifest's may, for a description of goods,
  unless its opening quote stands alone as a ditto mark does, with at most spaces between it and the
  next comma or the line's end. Both get 400 `bad_file`, naming the line of the opening quote. Inside
  quotes, a CR by itself is a line break too. A manifest's quote that has text after it, as in
  `"tea`, still takes in every line up to its closing quote.
- Files that are already stored count as they were read then, even copies of one tally. One that's
  sent again is read by today's rules, so it may get 400 though it still counts.
- Container numbers ignore case, spaces and hyphens, and have 1 to 20 letters and digits. In a
  manifest, a tally or a correction, one of those has to be a digit, so a line such as `TOTAL,60`
  gets 400 `bad_file`. They needn't follow ISO 6346, and the check digit isn't tested.
- A correction can't name a container that has no digit. An old manifest that has one has to be
  withdrawn instead.
- Bill numbers ignore case, start with a letter or a digit, and have up to 35 of those and `- / . _`.
  A count of packages is 0 to 999,999,999.
- A container that's on two tally lines, even of one sheet, counts as tallied twice.
- In the discrepancy sheet and the record, a number, a file's name or a reason that a spreadsheet
  would run or change, such as =1+1, 007 or MAR2701, has a ' before it. That doesn't cover a month's
  name in another language, a time such as 5PM, €5 or #N/A.
- `ADMIN_REMOVE` ignores case and spaces at either end, and an empty one is as if it weren't set.
  It's applied after `ADMIN_NAME`, so a name that's in both ends up removed. It may remove the last
  staff account. If the removal can't be saved, as on a full disk, the server doesn't start.
- An agent works for one line. Their uploads stay when they're removed.
- A line's or a terminal's code is 1 to 16 capital letters and digits. A terminal exists from its
  first key on.
- A line can open a vessel's voyage number only once at each terminal, whatever the case and white
  space of the vessel and the number. That includes spaces with no width. Both are shown as written.
  Copies that are already stored keep working, and the call is open while any of them is.
- Limits: a sheet may have 16 MiB, and an amendment 4 MiB. For each kind of document, a voyage may
  have 2,000 files, withdrawn or not, and 100,000 entries in those that aren't withdrawn. An entry
  is a sheet's line, or a bill or container that an amendment names. A line may have 100,000
  voyages. Each line and terminal may have 1 GiB of files, and then gets 403 `over_quota`, and
  100,000 files, and then gets 507 `too_many_files`. Withdrawn files count toward both. Staff make
  room by deleting voyages.
- A line may have `LINE_ENTRIES` entries in the manifests, amendments and corrections that aren't
  withdrawn, over all of its voyages. An upload that would pass that gets 403 `over_quota`, after any
  other refusal. Resending and withdrawing work even for a line that's already past it. Withdrawing a
  file or deleting a voyage makes room, and striking a container doesn't.
- A full server's 507 `memory` comes after a file's own faults and `voyage_exists`, and before the 403
  for `LINE_ENTRIES`. Resending and withdrawing still work. A tally needs as much room as if none of
  its containers were manifested, so that its refusal says nothing about them.
- Voyages never expire, since claims come months later. They stay until staff delete them.
