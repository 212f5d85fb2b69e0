# Notes

## Open questions
There are none.

## Rules that must always hold
1. Retiring never removes the last live copy of any content, even when several retirements are applied together or at the same moment.
2. A folder is never called redundant, or retired, because of its own descendants.
3. Matches inside an already reported identical pair aren't counted again.
4. What the report says of a pair is true of their contents, whatever the files are called.
5. Nothing is deleted for good, and every file of a retired folder can be got back as it was. So a file that was uploaded by mistake stays, and retiring frees no disk space.
6. No upload, rescue or restore overwrites a file with another content.
7. When an upload gets 200 or 201, that path then downloads as it was sent.
8. A restore removes no file but a rescued copy of that same retirement.
9. A refused batch or restore changes nothing, and what a refusal points at really has the problem that it names.
10. While a folder is a master, it never loses a content, whatever is retired, restored or undone, together or at the same moment.
11. No master is inside another.
12. If nothing has changed meanwhile, a plan's `retirements`, unless empty, are accepted as they stand, and every content that they retire is then in a master.
13. Adding empty files never changes which folders are spare, or their `keep`.
14. Only staff see the files, and only a manager retires, restores, marks or unmarks a folder, or asks for a plan.
15. Shutting someone out never leaves the service without an admin who isn't shut out, and no request can shut out an admin.

## Other rules
These are in neither SPEC.md nor README.md.

### Files and paths
- A folder exists only while it has a live file, so empty folders aren't stored.
- An empty file is a content like any other when folders are compared or retired. So it's rescued, and can get a folder `skipped`.
- Paths are compared byte for byte, so `Old` and `old` are two folders. Folders are ordered as their files are listed, so `old (2)` comes before `old`.
- An unusable name is refused, and no upload or rescued file is renamed to make it fit. An upload's path, and a restore's `to`, get 400 if they aren't UTF-8, or have an ASCII control character, or a `.` or `..` that's set off by `/`, `\` or `;`.
- A compressed upload gets 415.
- An upload ignores its `idempotency-key`, so a repeat is treated like any other upload.
- A file that's sent again always replaces the stored bytes, including those of a retired file that shares them. Its `ETag` changes, so a download that's then resumed starts from the beginning.
- In a full store, a new file gets 507. Rescued copies don't count, so retiring and restoring still work, and so does sending a file again.

### The report
- Of identical folders, the `other` is one in or around a master if there is one, then the shallowest, and then the first in order. If both are in or around masters, one is still called a copy.
- The smallest container is the one with the fewest bytes, and then the first in order. One in a master comes before any other.
- Near pairs that have the same `other` and share as many bytes are in a fixed order, whatever the `limit`.
- A match isn't repeated for the folders around it. So if `old` is identical to `loans/2019`, it isn't also listed as contained in `loans`. But the folders around a near pair are listed too if they're near and share more.
- The same files may be in both a contained and a near pair. Either may also have an identical pair inside it, whose contents its `shared` includes.
- A report is allowed to be slow at a very low `similarity`.

### Retiring
- A manager may retire a folder in favor of another whether or not the report pairs them.
- A circle gets `kept_folder_retired`, and so does a chain such as a for b and b for c, where the manager should keep c for both.
- Rescued files go in a new folder inside the kept one, `rescued from NAME` or else `rescued from NAME (2)` and so on, with their layout intact.
- Retirements rescue in the order of the request, each content under its first path. If that path won't fit, the batch is refused, even if a later one would.
- `elsewhere` names the first copy that spares the file a rescue. A copy that the batch rescued earlier counts by where it now is, and one that it rescues later doesn't. So a batch may rescue a content twice, or rescue one into a kept folder after listing it as `elsewhere`.
- A batch with several problems is refused for one. Each retirement in turn is checked for `no_such_folder`, `retired_twice` and then `master_protected`. After that the whole batch is checked for `kept_folder_retired`, then `path_too_long`, and last `stale_preview`.

### Restoring
- If any other file is in the way, even a rescued copy that would be removed, nothing is restored. A live file with the same path and content isn't in the way, and stays as the restored one.
- A rescued copy is the live file at a retired file's `rescued_to`, if it has that file's content. So an undo doesn't follow a copy that has left. It may remove a later file with that path and content, or a copy that spared another retirement a rescue. What it removes doesn't go to the recoverable area.
- An undo leaves a rescued copy that's at the very path where it restores a file, as with `to=loans/rescued from old`.
- An undo goes by the masters that are marked when it's made. An original that it restores into a master counts as that master's copy.
- An empty `rescued=` gets 400.

### Masters and the plan
- Marking a master again changes nothing, even when there are 100. Any other path is checked for `no_such_folder`, then `masters_overlap`, then `too_many_masters`.
- Marking or unmarking only makes a preview stale if it changes what the batch would do.
- A plan's `skipped` folders don't count toward its `limit`, and the folders inside them aren't proposed in their place. An `under` that names no folder gives an empty plan.

### Staff
- Nobody signs up by themselves. Managers and admins add accounts up to their own role, and shut out those below it.
- There's no password reset. Someone who forgets theirs gets a new account, under another name.
- `SHUT_OUT` takes effect before any request is served. Its name is matched as at login, so its case and any spaces around it don't matter. An empty setting, or an account that's already shut out, changes nothing.
- A new admin from `ADMIN_NAME` is added before `SHUT_OUT` is judged, and stays even if the start then fails.
