# Notes

## Open questions
- **Should a content be rescued from a later path if its first won't fit?** A batch may have the same content under a path that's too long and, further on, under a short one. It's refused, and `file` is the long one. Using the short one would let such a batch through.

### Decided by the owner
- Nothing is deleted for good. A file that was uploaded by mistake stays, and retiring a folder frees no disk space.
- A retirement doesn't rescue a file that a third live folder still has. The preview lists it apart, with the place of its other copy.
- Layout doesn't matter when folders are compared. A folder is the set of different contents anywhere below it.
- There's no password reset. Someone who forgets theirs gets a new account, under another name.
- The parts of an identical copy aren't compared further, so new pairs can appear in the report after a retirement.
- Unusable names are refused, and no upload or rescued file is renamed to make it fit.
- A slow report at very low similarity is acceptable, as README.md describes it.

## Rules that must always hold
1. Retiring never removes the last live copy of any content, even when several retirements are applied together or at the same moment.
2. A folder is never called redundant, or retired, because of its own descendants.
3. Matches inside an already reported identical pair aren't counted again.
4. What the report says of a pair is true of their contents, whatever the files are called.
5. Every file of a retired folder can be got back as it was.
6. No upload, rescue or restore overwrites a file.
7. Only staff see the files, and only a manager retires or restores a folder.
8. Shutting someone out never leaves the service without an admin who isn't shut out, and no request can shut out an admin.
9. A refused batch changes nothing, and what the refusal points at really has the problem that it names.

## Other rules
- A folder exists only while it has a live file, so empty folders aren't stored.
- Paths are compared byte for byte, so `Old` and `old` are two folders.
- An upload's path, and the folder that a restore names, get 400 if they aren't UTF-8, or have an ASCII control character, or a `.` or `..` that's set off by `/`, `\` or `;`. Such a file couldn't be downloaded.
- An empty file is a content like any other.
- Of identical folders, the shallowest is the `other`, and then the one whose files are listed first, so `old (2)` comes before `old`. That's no advice on which to keep.
- The smallest container is the one with the fewest bytes, and then the one whose files are listed first.
- A match isn't repeated for the folders around it. So if `old` is identical to `loans/2019`, it isn't also listed as contained in `loans`.
- A contained or near pair may have an identical pair inside it. Both are listed, and the outer one's `shared` includes the inner one's.
- A manager may retire any folder in favor of any other, whether or not the report pairs them.
- A request is refused if nothing would be left of a folder that it keeps. That covers a circle, and a chain such as a for b and b for c, where the manager should keep c for both. It's also refused if two folders to retire overlap.
- Rescued files go in a new folder inside the kept one, `rescued from NAME` or else `rescued from NAME (2)` and so on, with their layout intact. If such a path would be too long or deep, the request is refused.
- Each content is rescued once: by the first retirement in the request that has it, under its first path there.
- These refusals of a batch or its preview have a `field`, which is `retirements[N].retire` or `retirements[N].keep`, counting from 0:
  - `no_such_folder`: the first missing folder, taking `retire` before `keep`.
  - `retired_twice`: the first `retire` that overlaps an earlier one.
  - `kept_folder_retired`: the first `keep` of which nothing would be left.
  - `path_too_long`: the first `retire` with a file that needs rescuing and won't fit. `file` is the whole present path of the first such file, in listing order.
- A batch with several problems is refused for one. Each retirement in turn is checked for `no_such_folder` and then `retired_twice`. After that the whole batch is checked for `kept_folder_retired`, then `path_too_long`, and last `stale_preview`.
- A retirement can be restored once, and its rescued copies stay. If any other file is in the way, nothing is restored.
- Once the store has 200,000 uploaded files, live or retired, a new one gets 507. Rescued copies don't count, so retiring and restoring still work, and so does sending a file again.
- Nobody signs up by themselves. Managers and admins add accounts up to their own role, and shut out those below it. Whoever adds an account knows its first password.
- A start with `SHUT_OUT=name` shuts out that account, of any role, for good and before any request is served. The name is matched as at login, so its case and any spaces around it don't matter. An empty setting, or an account that's already shut out, changes nothing.
- If `SHUT_OUT` names no account, or the last admin who isn't shut out, nobody is shut out and the server doesn't start. A new admin from `ADMIN_NAME` is added before that's judged, and stays even if the start then fails.
