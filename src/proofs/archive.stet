// Why an undo leaves the files that it has just restored.
part of archive

// Whether each file that has changed is gone, and was a rescued copy but not a restored file.
spec fn Archive.takes_only_spare_copies(
  self,
  id: Text,
  retirement: Retirement,
  live_files: live.Files,
  before: live.Files,
) -> Bool {
  every path: Text {
    identical(live_files.row(path), before.row(path))
      or (live_files.row(path) is none
        and before.row(path) is some(file)
        and @has_rescued(id, path, file.sha256)
        and not @restores_to(id, retirement, path))
  }
}
