// The report of matching folders, which is worked out afresh from the live files each time.
part proofs/match_routes

import json { Json }
import server/http { Request, SignedIn }
import server/verbs { Verbs }
import ./live
import ./masters { Masters }
import ./matches { Pair }
import ./ranges { Limit, Percent }
import ./route_limits
import ./state { database }
import ./survey { FolderId, Survey }
import ./tree_path { TreePath }

pub fn add_routes(edit router: http.Router<Text>) {
  router.with(route_limits.whole_store, group => { group.read("GET /matches", report) })
}

data FolderView is Json { path: Text, files: Int, contents: Int, bytes: Int }

fn FolderView.new(survey: Survey, id: FolderId) -> FolderView {
  folder = survey.folders[id]
  FolderView {
    path: survey.path(id),
    files: folder.end_file - folder.first_file,
    contents: folder.contents.size,
    bytes: folder.bytes,
  }
}

data PairView is Json { folder: FolderView, other: FolderView, shared: matches.Shared }

fn views(survey: Survey, pairs: [Pair]) -> List<PairView> {
  claim result.size == pairs.size and every at, view in result { view.shows(pairs[at], survey) }

  pairs.map(pair => PairView {
    folder: FolderView(survey, pair.folder),
    other: FolderView(survey, pair.other),
    shared: pair.shared,
  })
}

data Wanted is http.Query { under: TreePath?, similarity: Percent = 80, limit: Limit = 50 }

data Report is Json { identical: List<PairView>, contained: List<PairView>, near: List<PairView> }

fn report(_: SignedIn<Text>, request: Request, wanted: Wanted) -> Report {
  database.read(request, state => Report(state.files, Masters(state.marked), wanted))
}

fn Report.new(files: live.Files, masters: Masters, wanted: Wanted) -> Report {
  // A folder is only called redundant if the other would have all of its contents without it.
  claim every pair in result.identical + result.contained {
    is_spare(pair.folder.path, pair.other.path, files)
  }

  claim every pair in result.identical { is_spare(pair.other.path, pair.folder.path, files) }
  claim every pair in result.identical + result.near {
    not pair.folder.is_within(pair.other) and not pair.other.is_within(pair.folder)
  }

  // No match inside an identical copy is counted again.
  claim every at, twin in result.identical {
    (every other_at, pair in result.identical { other_at == at or pair.is_outside(twin.folder) })
      and every pair in result.contained + result.near { pair.is_outside(twin.folder) }
  }

  prefix = tree_path.prefix(wanted.under)
  survey = Survey(files, prefix)
  found = matches.find(survey, masters, wanted.similarity, wanted.limit)
  prove every pair in found.identical + found.contained {
    is_spare(survey.folders[pair.folder].path, survey.folders[pair.other].path, files)
  } by {
    spare_in_store(survey, pair.folder, pair.other, files, prefix)
  }

  Report {
    identical: views(survey, found.identical),
    contained: views(survey, found.contained),
    near: views(survey, found.near),
  }
}

// Whether `folder` exists, and each of its files has a copy that's in `other` and not in `folder`.
spec fn is_spare(folder: Text, other: Text, files: live.Files) -> Bool {
  live.has_folder(files, folder) and every path: Text {
    if path.starts_with("{folder}/") and files.row(path) is some(file) {
      any twin: Text {
        twin.starts_with("{other}/")
          and not twin.starts_with("{folder}/")
          and files.row(twin)?.sha256 == file.sha256
      }
    }
  }
}

spec fn FolderView.is_within(self, outer: FolderView) -> Bool {
  "{@path}/".starts_with("{outer.path}/")
}

spec fn PairView.is_outside(self, folder: FolderView) -> Bool {
  not @folder.is_within(folder) and not @other.is_within(folder)
}

spec fn PairView.shows(self, pair: Pair, survey: Survey) -> Bool {
  @folder.shows(pair.folder, survey) and @other.shows(pair.other, survey) and @shared == pair.shared
}

spec fn FolderView.shows(self, id: FolderId, survey: Survey) -> Bool {
  survey.folders.get(id) is some(folder)
    and @path == folder.path
    and @contents == folder.contents.size
    and @bytes == folder.bytes
}
