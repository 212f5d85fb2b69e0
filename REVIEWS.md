# Reviews

## 2027-01-08, of 16981a1

**No bug found.** Six cases below are for the owner to decide.

### What I tried, on the built server
- About 70,000 random uploads, marks, plans, batches, restores, undos and reports, with kills in between, against a separate model of README.md and NOTES.md. They all agreed, and every live and retired file downloaded as it was sent.
- Over 40 odd names through upload, marking, retiring and undo; the longest paths; paging; and README.md's shell examples.
- Uploads that were cut short, partial or repeated, and an upload and a download that each lasted 400 s.
- A stranger and a clerk on the file, report, master, retirement and staff routes; a manager against her peers and an admin; `SHUT_OUT`; and a second server on the same data.
- 200 races of opposite retirements and of repeated undos, each with just one winner. 20 kills around an undo of 5,000 files, each of which left it whole or not done.
- A full store of overlapping folders: a report took about 1 s at most, retiring it all 7 s, and undoing that 3 s. Also 99,000 copies of one content, retired, uploaded again and undone. The next upload after that waited 8 s.

I didn't try a 4 GiB file, a full store of the deepest paths, or a full disk.

### For the owner to decide
The most harmful is first. Each file holds just the letter that names it, except in 1, where both hold the same 6,000 bytes.

1. **A file that's damaged on the server's disk still counts as a good copy.** Upload `loans/a` and `old/a`, and stop the server. In `DATA/blobs`, cut short, alter or delete the file that holds `loans/a`, and start it again.
   - Downloading `loans/a` gets 503, and the log says why.
   - Uploading the good file to `loans/a` again gets 200, as if it were safely there, but the download still gets 503. A clerk might then discard her own copy.
   - Retiring `old` for `loans` is accepted and rescues nothing, so no readable copy is live. `old/a` can still be downloaded from the recoverable area.

   It takes damage from outside the program. Should sending a file again mend it, and should a retirement check the copy that it relies on?
2. **Undoing a planned retirement leaves its rescued copies** (NOTES.md's open question). Upload `a`, `b`, `c` and `d` to both `loans` and `old`, and also `old/x`. Mark `loans`, apply the plan, and undo it. The reply has `rescued` 1 and `removed` 0, and `loans/rescued from old/x` stays, though the ticket would remove it. Retiring that folder for `loans` only moves it to `loans/rescued from rescued from old/x`. Should an undo take it?
3. **A misplaced option uses up the one restore.** Upload `loans/a` and `old/x`, and retire `old` for `loans`. Restore it with `rescued=remove` in the body, as `curl -d` sends it, or with `?rescue=remove`. It gets 200 with `removed` 0, and the correct undo then gets 409. A `to` in the body is ignored as well. Should those get 400, as a misspelled field of a batch does?
4. **An undo can remove someone's later upload,** as the ticket and NOTES.md allow. After the retirement in 3, retire `loans/rescued from old` for `loans`, and upload a new `loans/rescued from old/x`. Undoing `old` removes that upload, and doesn't put it in the recoverable area. Its content stays live.
5. **An undo can take a copy that another retirement relied on,** as the ticket's case 1 asks. Upload `loans/a`, `old/x` and `tmp/x`, retire `old` and `tmp` for `loans`, and undo `old`. Now `tmp` is still retired in favor of `loans`, which has no `x`, and nothing says so. `old/x` is live.
6. **The same files can be reported as both contained and near.** Upload `a` to `h` to both `loans/2019` and `old`, and also `loans/z` and `old/x`. The report has `loans/2019` contained in `old`, and `old` near `loans`, by the same eight contents. Both are true, but NOTES.md says that a match isn't repeated for the folders around it. Should that cover this case?
