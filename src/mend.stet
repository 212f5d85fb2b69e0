// Saves an upload, and mends a file that's sent again. The stored one may have been damaged on the
// disk, which only a download can tell, so the new one always takes its place.
import server/attachments { File }
import ./archive { Archive, RetiredFile }
import ./live
import ./shelters
import ./tree_path { TreePath }

// Returns false if the path had this content already, and so has been mended.
pub fn add_or_replace(
  edit files: live.Files,
  edit archive: Archive,
  path: TreePath,
  sent: File,
) -> Bool {
  if live.has_at(files, path, sent.sha256) {
    replace_stored(edit files, edit archive, path, sent)
    return false
  }

  live.add(edit files, path, sent)
  true
}

// A rescued copy shares its original's stored file. Replacing it in every row frees it, so this
// works even in a full store.
fn replace_stored(edit files: live.Files, edit archive: Archive, path: Str, sent: File) {
  proved require files.row(path)?.sha256 == sent.sha256

  // No file comes, goes or changes its content.
  claim every each: Text { files.row(each)?.sha256 == (old files).row(each)?.sha256 }
  claim every key: (Text, Text) {
    is_same_record((old archive).files.row(key), archive.files.row(key))
  }

  claim identical(archive.retirements, (old archive).retirements)

  stored = files.get(path) else panic("the path has a file")
  is_shared = shelters.may_be_shared(files, archive, stored)
  files.put(path, sent)
  if not is_shared { return }  // This only saves going through every copy of a common content.

  var paths = List<Text>()
  for row in files.all_with_key(it => it.content, stored.sha256) {
    invariant every other in paths { files.row(other)?.sha256 == sent.sha256 }

    if row.value() == stored { paths.push(row.key()) }
  }

  for other in paths { files.put(other, sent) }

  for key in archive.files.all_by(it => it.original).under(stored.sha256).keys() {
    if archive.files.get(key) is some(row) and row.file == stored {
      archive.files.put(key, RetiredFile { ..row, file: sent })
    }
  }
}

// Whether two rows of the recoverable area differ in nothing but where their bytes are stored.
pub fn is_same_record(a: RetiredFile?, b: RetiredFile?) -> Bool {
  a?.file.sha256 == b?.file.sha256 and a?.rescued_to == b?.rescued_to
}
