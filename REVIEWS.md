# Reviews

## 2027-01-07, of 9321281

One bug, found on the built server. No report, sheet or total was wrong, and nobody saw or changed
what wasn't theirs. In the inputs below, `/` separates a file's lines.

### Bug: after a restart with full memory, staff can't delete voyages, or the server won't run

**Input.** Start with `STET_MEMORY=2147483648` and the default `LINE_ENTRIES`. Ten lines take turns
to open a voyage, and each voyage gets a manifest of 5,000 lines, from `MAEU000000000,MSKU0000000,9`
to `MAEU000004999,MSKU0004999,9`, and the same file as its tally. Go on until an upload gets 507,
which took 936 voyages. No line is half way to its limit. Stop the server with SIGTERM, and start it
with the same settings. Then log in as staff, ask for the first voyage's report, and delete voyages.

**Right answer.** 200, 200 and 204, as without the restart, where all 20 deletions that were tried
got 204. README.md advises staying under half of the memory, but says that lines can fill it, and
that the trouble lasts "until staff delete voyages". The server accepted all of this data, and a
restart is what an operator is likely to try when uploads fail.

**What it did.**
- The login got 503, and so did the report, which had been ready. With a session from before the
  restart, all 20 deletions got 507 `memory`. Two minutes later, 19 of 20 got 507 and one got 500.
- In a like run, a second restart didn't help. With 512 MiB the same happened, and also after a
  `kill -9`. With 1 GiB, a first deletion worked, but the report got 503 in both runs, and staff's
  login in one.
- With `STET_MEMORY=4294967296`, and about 1,900 voyages, the server said that it was ready and then
  exited, in both runs: "the loaded data leaves no room to serve requests within the 4096 MiB memory
  limit. Raise STET_MEMORY or the machine's limit to at least 4992 MiB".

Doubling `STET_MEMORY` brought back logins, reports and deletions. But by default it's already all
of the machine's memory. With `LINE_ENTRIES` chosen as README.md says, and every line at its limit, a
restart was fine, even with the longest numbers.

### For the owner to decide

README.md or NOTES.md allows each of these, and each could hurt a user.

1. **A stray quote in a manifest drops containers with no warning.** The manifest
   `bill,container,packages,goods / A,C1,10,"tea / A,C2,20,tea / B,C3,30,pipes 6" / B,C4,1,x` gets 201
   and declares only C1 and C4. So C2 and C3 can never be called short. Two ditto marks do the same
   if a tab or a no-break space follows the first, or if each is typed as `"""`. Should a cell be
   refused when one of its lines reads as a row of the manifest?
2. **A line of totals counts as a container if it has a digit.** A tally that ends with
   `Total hatch 1,60` reports TOTALHATCH1 as unmanifested. A manifest that ends with `TOTAL,2,30`
   reports container 2 as short, on bill TOTAL.
3. **A tally that's exported again counts twice.** `container,packages / C1,10`, sent with LF and
   then under another name with CR LF, gets 201 both times, and C1 becomes over.
4. **A container that's tallied twice is over, even if packages are missing.** With 10 declared and
   two lines of 4, it counts as `over`, and not as `packages_missing`.
5. **A terminal's quota is shared by every line that calls there.** After 64 tallies of 16 MiB for
   one line's voyage, a tally of 50 bytes for another line's got 403, with only `over_quota` as its
   message. Deleting the first voyage made room.
6. **A large voyage has no report or totals while small tallies stream in.** With 25,000 containers,
   the totals were missing on 7 of 20 requests at 5 tallies a second, and on 109 of 120 at about 30.

Also, the record's sheet marks the reason `$5` with a `'`, but not `€5` or `#N/A`, and NOTES.md
doesn't list those as exceptions. There was no spreadsheet here to see whether it changes them.

### What else was tried

- README.md's examples, odd numbers, names, encodings and JSON, and 48,000 sheets of random quotes,
  line breaks and byte-order marks. None got a 5xx.
- About 14,000 random uploads and withdrawals from 16 callers at once, through 17 `kill -9`s, with
  the statuses, totals, reports and both sheets compared with a model written for this review.
- Reading and uploading as a stranger, another line, another terminal and staff. A removed agent, a
  revoked key, another line's page cursor, repeats, and 16 callers racing for one name or one tally.
- The largest voyages, with eight reports at once, and then a withdrawal, a restart and a deletion.
  The slowest request took under 2 s. The limits of 16 MiB, 2,000 files and 1 GiB, with resends.
- Up to three lines with backlogs of 40 large voyages. A fourth line's voyage waited under 0.4 s.
- An upload, a stored file and the store's log cut short, and a second server on the same data. Each
  was refused with an error.

A clock that's set back, the limits of 100,000 files and voyages, and an older version's data weren't
tried.

## 2027-01-07, of 404bf34

No new bug. This review looked where the one above didn't. The code hasn't changed since then, so
that review's bug and its six questions still stand.

### For the owner to decide

Each of these was seen, and could hurt a user, but neither SPEC.md, README.md nor NOTES.md rules it
out. In them, m is the manifest `bill,container,packages / A,C1,10 / A,C2,20 / B,C3,30`, and h is the
tally `container,packages / C1,10 / C3,31 / C9,5`.

1. **A line can clear its discrepancies and leave the record of corrections empty.** After m and h,
   one container is short, one over and one unmanifested. The agent withdraws m and sends
   `bill,container,packages / A,C1,10 / B,C3,31 / B,C9,5`. Now all three match, and the report and
   both sheets show nothing of the change. Only the list of documents does. Is that what rule 13
   means by "nothing is corrected unseen", or should the report name withdrawn paperwork?
2. **A staff account can't be removed.** Restarting with a new `ADMIN_PASSWORD` leaves the old one
   working, and the log doesn't say so. A new `ADMIN_NAME` makes a second account, but
   `DELETE /agents/:id` gets 404 for the first, which still logged in and deleted a voyage. So
   someone who leaves, or steals the password and changes it, can't be shut out.
3. **A tally that's sent to the wrong line's voyage can't be taken back.** Once the terminal has
   withdrawn h, the line still downloads it with 200. If it lists a rival's cargo, staff can remove
   it only by deleting the whole voyage.
4. **One call can be opened twice if its name is spaced differently.** `Emma Maersk` gets 201 again
   with two spaces, or with a no-break space, which looks the same. With m on one copy and h on the
   other, three containers are short and three unmanifested.
5. **After a fast clock is put right, `changed_at` hides new files.** Send m while the clock is a day
   ahead, correct it, and send h an hour later. The totals change, but `changed_at` doesn't, since
   m's time is still the latest. This was seen on a simulated clock.
6. **A piece of a file is taken for all of it.** The first 29 bytes of h, sent with
   `Content-Range: bytes 0-28/36`, get 201, and C3 counts as landed with 3 packages. The second piece
   gets 400, and the whole file then gets 409 `name_taken`.

### What was tried

All of this held up, on the built server unless it says otherwise.

- **Older data.** Stores from cc8378a, ec6629f and f0b4e26, after SIGTERM and after `kill -9`, the
  first with copied tallies and containers that have no digit. Reports, sheets and files were the
  same, and totals and each line's room were right. Going back worked until a correction was stored.
  The two older versions then refused to start, and the data was unharmed.
- **The limits of 100,000 voyages and 100,000 files,** with a resend, a withdrawal, a restart and a
  deletion at the limit, and paging through 200,001 voyages.
- **A backlog larger than the queue,** from two lines, through a `kill -9`. A third line waited under
  0.6 s, and every voyage was reconciled. The overflow wrote 371,000 "will be tried again" lines to
  the log.
- **A clock set back a day over a power loss,** in a simulation. Files and voyages kept their order.
- **Long use in 1 GiB,** with `LINE_ENTRIES` as README.md advises: 6,661 voyages of 10,000 containers
  were uploaded, and the oldest deleted to make room. Nothing was refused, and memory didn't grow.
- **Writes that fail for a while,** SIGTERM during uploads, `DATA` through a link, a deletion during a
  download or an upload, a key revoked during an upload, and 32 uploads racing for a line's room.
- **Slow shapes:** long chains and trees of merges, a split into 49,000 parts, and a loop through
  50,000 bills each took under a second. A voyage took all 8,000 files. The largest report came
  within 4 s while 16 clients polled without a pause, and 32 corrections at once to that voyage held
  another line up for under a second.
- **HTTP and accounts:** HEAD, resumed downloads, chunked, gzip and form bodies, idempotency keys, odd
  file names, changed passwords, and an `ADMIN_NAME` that an agent already has.

Backups, handing over to a new process, and opening the sheets in a real spreadsheet weren't tried.
