# Notes

## Open questions
- **Should anything ever be deleted for good?** The spec doesn't say so, so nothing is. A file that was uploaded by mistake stays, and retiring a folder frees no disk space.
- **Is a file "unique" if the kept folder lacks it, but a third folder has it?** The spec says "found nowhere else", so it isn't carried over. The preview lists it apart, with the place of its other copy.
- **Does the layout of a folder matter?** The spec ignores filenames, and we take that to cover subfolders' names and repeated copies too. A folder is the set of different contents anywhere below it.

## Rules that must always hold
1. Retiring never removes the last live copy of any content, even when several retirements are applied together or at the same moment.
2. A folder is never called redundant, or retired, because of its own descendants.
3. Matches inside an already reported identical pair aren't counted again.
4. What the report says of a pair is true of their contents, whatever the files are called.
5. Every file of a retired folder can be got back as it was.
6. No upload, rescue or restore overwrites a file.
7. Only staff see the files, and only a manager retires or restores a folder.
