# Notes

## Open questions
None.

### Decided by the owner
- Nothing is deleted for good. A file that was uploaded by mistake stays, and retiring a folder frees no disk space.
- Unless its `keep` is in a master, a retirement doesn't rescue a file that a third live folder still has. The preview lists it apart, with the place of its other copy.
- Layout doesn't matter when folders are compared. A folder is the set of different contents anywhere below it.
- There's no password reset. Someone who forgets theirs gets a new account, under another name.
- The parts of an identical copy aren't compared further, so new pairs can appear in the report after a retirement.
- Unusable names are refused, and no upload or rescued file is renamed to make it fit.
- A slow report at very low similarity is acceptable, as README.md describes it.
- A batch is refused if its first path for a content won't fit, even if a later one would.
- An undo never takes a master's last copy of a content.
- An undo may remove a later upload with a rescued copy's path and content, or a copy that spared another retirement a rescue.
- The same files may be in both a contained and a near pair. Folders around a near pair are listed too, if they're near and share more.
- A `from` that isn't a `next` of that list gives the first page.
- An upload ignores its `idempotency-key`.
- Sending a file again changes its `ETag`, and replaces the bytes of a retired file that shares them.

## Rules that must always hold
1. Retiring never removes the last live copy of any content, even when several retirements are applied together or at the same moment.
2. A folder is never called redundant, or retired, because of its own descendants.
3. Matches inside an already reported identical pair aren't counted again.
4. What the report says of a pair is true of their contents, whatever the files are called.
5. Every file of a retired folder can be got back as it was.
6. No upload, rescue or restore overwrites a file. Mending a damaged one with the same content isn't overwriting.
7. Only staff see the files, and only a manager retires, restores, marks or unmarks a folder, or asks for a plan.
8. Shutting someone out never leaves the service without an admin who isn't shut out, and no request can shut out an admin.
9. A refused batch changes nothing, and what the refusal points at really has the problem that it names.
10. While a folder is a master, it never loses a content, whatever is retired or restored, together or at the same moment.
11. If nothing has changed meanwhile, a plan's `retirements`, unless empty, are accepted as they stand, and every content that they retire is then in a master.
12. No master is inside another.
13. A restore removes no file but a rescued copy of that same retirement.
14. A refused restore changes nothing.
15. Adding empty files never changes which folders are spare, or their `keep`.
16. When an upload gets 200 or 201, that path then downloads as it was sent.

## Other rules
- A folder exists only while it has a live file, so empty folders aren't stored.
- Paths are compared byte for byte, so `Old` and `old` are two folders.
- An upload's path, and the folder that a restore names, get 400 if they aren't UTF-8, or have an ASCII control character, or a `.` or `..` that's set off by `/`, `\` or `;`. Such a file couldn't be downloaded.
- An empty file is a content like any other, except when a plan decides which folders are spare, their master and their `keep`.
- Folders are ordered as their files are listed, so `old (2)` comes before `old`. "In a master" includes the master itself.
- Marking a master again changes nothing, even when there are 100. Any other path is checked for `no_such_folder`, then `masters_overlap`, then `too_many_masters`.
- Of identical folders, the `other` is one in or around a master if there is one, then the shallowest, and then the first in order. If both are in or around masters, one is still called a copy.
- The container that's named is one in a master if there is one, then the one with the fewest bytes, and then the first in order.
- Masters don't change how the report's lists are sorted, or which folder of a near pair is the `other`.
- A match isn't repeated for the folders around it, apart from the near pairs that the owner allows above. So if `old` is identical to `loans/2019`, it isn't also listed as contained in `loans`.
- A contained or near pair may have an identical pair inside it. Both are listed, and the outer one's `shared` includes the inner one's.
- A manager may retire any folder in favor of any other, whether or not the report pairs them. But she can't retire a master or a folder around one, and a folder inside a master can only go for a `keep` in that same master.
- A request is refused if nothing would be left of a folder that it keeps. That covers a circle, and a chain such as a for b and b for c, where the manager should keep c for both. It's also refused if two folders to retire overlap.
- Rescued files go in a new folder inside the kept one, `rescued from NAME` or else `rescued from NAME (2)` and so on, with their layout intact. If such a path would be too long or deep, the request is refused.
- A file is rescued unless a copy that counts stays live. If `keep` is in a master, only a copy in some master counts, and if `retire` is in that master too, only one in that same master. Otherwise any copy does. `elsewhere` names the first that counts.
- Retirements rescue in the order of the request, each content under its first path. A copy that was rescued earlier counts by where it now is, and one that's rescued later doesn't. So a batch may rescue a content twice, or rescue one into a kept folder after listing it as `elsewhere`.
- These refusals of a batch or its preview have a `field`, which is `retirements[N].retire` or `retirements[N].keep`, counting from 0:
  - `no_such_folder`: the first missing folder, taking `retire` before `keep`.
  - `retired_twice`: the first `retire` that overlaps an earlier one.
  - `master_protected`: the first `retire` that's a master or around one, or the `keep` of one that's inside a master which that `keep` isn't in.
  - `kept_folder_retired`: the first `keep` of which nothing would be left.
  - `path_too_long`: the first `retire` with a file that needs rescuing and won't fit. `file` is the whole present path of the first such file, in listing order.
- A batch with several problems is refused for one. Each retirement in turn is checked for `no_such_folder`, `retired_twice` and then `master_protected`. After that the whole batch is checked for `kept_folder_retired`, then `path_too_long`, and last `stale_preview`.
- Marking or unmarking only makes a preview stale if it changes what the batch would do.
- A plan's `skipped` folders don't count toward its `limit`, and the folders inside them aren't proposed in their place. An `under` that names no folder gives an empty plan.
- A retirement can be restored once. If any other file is in the way, even a rescued copy that would be removed, nothing is restored.
- An undo leaves a rescued copy that's at the very path where it restores a file, as with `to=loans/rescued from old`. That's now the restored file, and isn't counted in `removed`.
- A rescued copy is known by its path and content alone. So if it left, and the same content was later uploaded, restored or rescued to that path, an undo removes that file.
- An undo goes by the masters that are marked when it's made. An original that it restores into a master counts as that master's copy.
- An empty `rescued=` gets 400.
- Once the store has 200,000 uploaded files, live or retired, a new one gets 507. Rescued copies don't count, so retiring and restoring still work, and so does sending a file again, damaged or not.
- A file that's sent again always replaces the stored one, since only a download can tell that it's damaged. So its `ETag` changes, and a download that's then resumed starts from the beginning.
- Nobody signs up by themselves. Managers and admins add accounts up to their own role, and shut out those below it. Whoever adds an account knows its first password.
- A start with `SHUT_OUT=name` shuts out that account, of any role, for good and before any request is served. The name is matched as at login, so its case and any spaces around it don't matter. An empty setting, or an account that's already shut out, changes nothing.
- If `SHUT_OUT` names no account, or the last admin who isn't shut out, nobody is shut out and the server doesn't start. A new admin from `ADMIN_NAME` is added before that's judged, and stays even if the start then fails.
