// Removing a file that no master needs costs no master a content.
part of masters

pub proof fn Masters.can_spare(
  self,
  path: Text,
  first: live.Files,
  before: live.Files,
  after: live.Files,
) {
  require @lose_nothing(before, first) and after.differs_only_at(before, path)
  require before.row(path) is some(file) and not @have_only_at(before, path, file.sha256)
  claim @lose_nothing(after, first)
}
