// What's true in a survey is true of the store, even if the survey is of just one folder.
part of match_routes

proof fn spare_in_store(
  survey: Survey,
  id: FolderId,
  other_id: FolderId,
  files: live.Files,
  prefix: Text,
) {
  require survey.is_of(files, prefix) and matches.is_container(survey, other_id, id)
  claim is_spare(survey.folders[id].path, survey.folders[other_id].path, files)

  (folder, other) = (survey.folders[id], survey.folders[other_id])
  prove every file in 0..survey.file_paths.size {
    if folder.has_file(file) {
      any twin in 0..survey.file_paths.size {
        other.has_file(twin)
          and not folder.has_file(twin)
          and survey.file_hashes[twin] == survey.file_hashes[file]
      }
    }
  } by {
    prove any content_id, content in survey.contents {
      content.copies.has(file) and folder.contents.has(content_id)
    }
  }

  prove survey.file_paths[folder.first_file].starts_with("{folder.path}/")

  // A surveyed file is outside the folder, so the survey has all of the folder.
  prove "{folder.path}/".starts_with(prefix)
}
