# Notes

## Open questions
- **Should anything ever be deleted for good?** The spec doesn't say so, so nothing is. A file that was uploaded by mistake stays, and retiring a folder frees no disk space.
- **Is a file "unique" if the kept folder lacks it, but a third folder has it?** The spec says "found nowhere else", so it isn't carried over. The preview lists it apart, with the place of its other copy.
- **Does the layout of a folder matter?** The spec ignores filenames, and we take that to cover subfolders' names and repeated copies too. A folder is the set of different contents anywhere below it.
- **What if someone forgets their password?** The service sends no mail, so there's no reset. They need a new account, under another name.
- **Who shuts out an admin who leaves?** Nobody can, since an account is only shut out from a higher role. They have to hand over their password, so that it can be changed. Letting admins shut each other out would solve that, but would let a stolen account lock out the rest.
- **Should a part of an identical copy still be compared with other folders?** It isn't, so that nothing is counted again. But if `m` is a copy of `a` that's sorted into subfolders, a near match of `m/2019` with a third folder goes unreported, though it would be listed if `a` were called `z`. Comparing those parts too would find it, and make the report longer.
- **Should an upload be renamed if its name can't be used?** It's refused, so a clerk has to rename a file whose name is in an old Windows encoding, or a Mac's `Icon` file, which ends in a carriage return.
- **Should a rescued file get a shorter path if its own won't fit?** The request is refused, without naming the file. It works once someone uploads a copy of that file to another folder.

## Rules that must always hold
1. Retiring never removes the last live copy of any content, even when several retirements are applied together or at the same moment.
2. A folder is never called redundant, or retired, because of its own descendants.
3. Matches inside an already reported identical pair aren't counted again.
4. What the report says of a pair is true of their contents, whatever the files are called.
5. Every file of a retired folder can be got back as it was.
6. No upload, rescue or restore overwrites a file.
7. Only staff see the files, and only a manager retires or restores a folder.

## Other rules
- A folder exists only while it has a live file, so empty folders aren't stored.
- Paths are compared byte for byte, so `Old` and `old` are two folders.
- An upload's path, and the folder that a restore names, get 400 if they aren't UTF-8, or have an ASCII control character, or a `.` or `..` that's set off by `/`, `\` or `;`. Such a file couldn't be downloaded.
- An empty file is a content like any other.
- Of identical folders, the shallowest is the `other`, and then the one whose files are listed first, so `old (2)` comes before `old`. That's no advice on which to keep.
- The smallest container is the one with the fewest bytes, and then the one whose files are listed first.
- A match isn't repeated for the folders around it. So if `old` is identical to `loans/2019`, it isn't also listed as contained in `loans`.
- A contained or near pair may have an identical pair inside it. Both are listed, and the outer one's `shared` includes the inner one's.
- A manager may retire any folder in favor of any other, whether or not the report pairs them.
- A request is refused if nothing would be left of a folder that it keeps. That covers a circle, and a chain such as a for b and b for c, where the manager should keep c for both. It's also refused if two folders to retire overlap.
- Rescued files go in a new folder inside the kept one, `rescued from NAME` or else `rescued from NAME (2)` and so on, with their layout intact. If such a path would be too long or deep, the request is refused.
- Each content is rescued once: by the first retirement in the request that has it, under its first path there.
- A retirement can be restored once, and its rescued copies stay. If any other file is in the way, nothing is restored.
- Once the store has 200,000 uploaded files, live or retired, a new one gets 507. Rescued copies don't count, so retiring and restoring still work, and so does sending a file again.
- Nobody signs up by themselves. Managers and admins add accounts up to their own role, and shut out those below it. Whoever adds an account knows its first password.
