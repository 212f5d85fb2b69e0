# Reviews

## 2027-01-08, of 16981a1

**No bug found.** Six cases below are for the owner to decide.

### What I tried, on the built server
- About 70,000 random uploads, marks, plans, batches, restores, undos and reports, with kills in between, against a separate model of README.md and NOTES.md. They all agreed, and every live and retired file downloaded as it was sent.
- Over 40 odd names through upload, marking, retiring and undo; the longest paths; paging; and README.md's shell examples.
- Uploads that were cut short, partial or repeated, and an upload and a download that each lasted 400 s.
- A stranger and a clerk on the file, report, master, retirement and staff routes; a manager against her peers and an admin; `SHUT_OUT`; and a second server on the same data.
- 200 races of opposite retirements and of repeated undos, each with just one winner. 20 kills around an undo of 5,000 files, each of which left it whole or not done.
- A full store of overlapping folders: a report took about 1 s at most, retiring it all 7 s, and undoing that 3 s. Also 99,000 copies of one content, retired, uploaded again and undone. The next upload after that waited 8 s.

I didn't try a 4 GiB file, a full store of the deepest paths, or a full disk.

### For the owner to decide
The most harmful is first. Each file holds just the letter that names it, except in 1, where both hold the same 6,000 bytes.

1. **A file that's damaged on the server's disk still counts as a good copy.** Upload `loans/a` and `old/a`, and stop the server. In `DATA/blobs`, cut short, alter or delete the file that holds `loans/a`, and start it again.
   - Downloading `loans/a` gets 503, and the log says why.
   - Uploading the good file to `loans/a` again gets 200, as if it were safely there, but the download still gets 503. A clerk might then discard her own copy.
   - Retiring `old` for `loans` is accepted and rescues nothing, so no readable copy is live. `old/a` can still be downloaded from the recoverable area.

   It takes damage from outside the program. Should sending a file again mend it, and should a retirement check the copy that it relies on?
2. **Undoing a planned retirement leaves its rescued copies** (NOTES.md's open question). Upload `a`, `b`, `c` and `d` to both `loans` and `old`, and also `old/x`. Mark `loans`, apply the plan, and undo it. The reply has `rescued` 1 and `removed` 0, and `loans/rescued from old/x` stays, though the ticket would remove it. Retiring that folder for `loans` only moves it to `loans/rescued from rescued from old/x`. Should an undo take it?
3. **A misplaced option uses up the one restore.** Upload `loans/a` and `old/x`, and retire `old` for `loans`. Restore it with `rescued=remove` in the body, as `curl -d` sends it, or with `?rescue=remove`. It gets 200 with `removed` 0, and the correct undo then gets 409. A `to` in the body is ignored as well. Should those get 400, as a misspelled field of a batch does?
4. **An undo can remove someone's later upload,** as the ticket and NOTES.md allow. After the retirement in 3, retire `loans/rescued from old` for `loans`, and upload a new `loans/rescued from old/x`. Undoing `old` removes that upload, and doesn't put it in the recoverable area. Its content stays live.
5. **An undo can take a copy that another retirement relied on,** as the ticket's case 1 asks. Upload `loans/a`, `old/x` and `tmp/x`, retire `old` and `tmp` for `loans`, and undo `old`. Now `tmp` is still retired in favor of `loans`, which has no `x`, and nothing says so. `old/x` is live.
6. **The same files can be reported as both contained and near.** Upload `a` to `h` to both `loans/2019` and `old`, and also `loans/z` and `old/x`. The report has `loans/2019` contained in `old`, and `old` near `loans`, by the same eight contents. Both are true, but NOTES.md says that a match isn't repeated for the folders around it. Should that cover this case?

## 2027-01-08, of b80c54e

This looked where the review above didn't. **One bug found,** and three more cases for the owner to decide.

### Bug: the default report times out when overlapping folders have a small file at each level
**Input.** 1,800 folders each hold 100 of the same 200 forms, ten levels down. Each level above the forms has the same `desktop.ini`. That's 198,000 files, which is within the limits. Upload these paths and contents, and ask for `GET /matches` with no parameters:

```python
rng = random.Random(1)
forms = [(f"{i}/{'sub/' * 10}{f}", f"form {f}") for i in range(1800) for f in rng.sample(range(200), 100)]
extras = [(f"{i}/{'sub/' * d}desktop.ini", "ini") for i in range(1800) for d in range(10)]
```

**The right answer** is 200, in seconds. With just `forms`, the report takes 3 s, and `extras` adds only one content. The owner accepted a slow report at very low similarity, but this is the default of 80, for which README.md gives 0.7 s on overlapping forms and 11 s at worst on any store.

**What it did.** It ran for 120 s, and then gave 504 `unavailable`, with no report of any kind.

Shallower and smaller stores are slow too. These are default reports on four cores:

| Store | Levels | Without the small files | With them |
|-|-|-|-|
| The one above | 10 | 3 s | 504 after 120 s |
| The same, eight levels down, with `desktop.ini` in the top 3, 5 or all 8 | 8 | 3.5 s | 28 s, 63 s, 113 s |
| Just 500 of those folders | 10 | 0.2 s | 11 s |
| 500 folders with 100 of 120 forms, and every small file different | 10 | 0.2 s | 16 s |
| 500 daily copies of 200 files, of which one changes each day | 10 | 0.2 s | 17 s |

The 113 s case took as long with `limit=1`, 25 s with `similarity=90`, and 1 s with `similarity=100`.

### What else I tried, on the built server
All of this behaved correctly.
- A 4 GiB file through upload, retiring and undo, with its rescued and retired copies both being downloaded during the undo. One byte more gets 413.
- A full store of 31-name paths of nearly 1,000 bytes: a preview, a retirement, kills, a restore that doubled the live files, and then reports and plans. The slowest took 26 s, and the server used under 5 GB.
- Writes that fail partway through an upload and a retirement, under a limit on file size. Both got 507 and changed nothing, and the retirement worked once the limit was lifted.
- Data and retirements made by the build of 96c2b95, from before masters, and then undone by this one.
- A journal that's altered, missing or cut short. The server refuses to start, except that a cut after a kill looks like a torn write, so it logs that and goes on with what came before the cut.
- Idempotency keys that were repeated, or reused for another body, path, query or caller. Resumed downloads, including at a path whose content had changed. Compressed and multipart uploads, which get 415.
- Changing a password, logging out, odd account names, and shutting out a manager partway through her upload, retirement and new account.
- 30,000 files sent again by 64 callers at once, 200 races between a file and a folder of the same name, and other requests during four slow reports.

I didn't try a disk that's really full, a machine with little memory, or a clock that's set back.

### For the owner to decide
These are numbered on from the review above. Each file holds just the letter that names it, unless it's described.

7. **One empty file can put someone's own work in the plan.** Upload `a` to `d` to both `loans/2019` and `jane/copy`, and also `jane/work/x`. Mark `loans`, and the plan retires just `jane/copy`. Now upload the empty files `loans/empty` and `jane/work/empty`. The plan retires all of `jane`, and applying it moves her work into the master, as `loans/rescued from jane/work/x`. An undo would leave that there (see 2). This follows README.md's rule, but not its aim of leaving "alone someone's own work beside a copy". Should empty files count for that rule?
8. **One shared small file gets a near match listed again for the folders around it.** Upload `a` to `h` to both `loans/2019` and `old/2019`, and also `loans/2019/y` and `old/2019/x`. There's one near pair. Add the same `desktop.ini` to `loans` and `old`, and there are two, which share nine and eight contents. Both are true, but such repeats use up the report's `limit`. Should only one be listed?
9. **A mistyped `from` silently starts the list again.** Upload `p/a`, `p/b` and `p/c`, and get `/files?limit=2`. Pass its `next` without the last character as `from`, or pass `from=p/c`. The reply is 200 and begins at `p/a`, so a script could list files twice or never finish. Should it get 400?
