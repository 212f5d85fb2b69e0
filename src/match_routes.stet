// The report of matching folders, which is worked out afresh from the live files each time.
import json { Json }
import server/http { Request, SignedIn }
import server/verbs { Verbs }
import ./matches { Pair }
import ./state { database }
import ./survey { FolderId, Survey }
import ./tree_path { TreePath }

pub fn add_routes(edit router: http.Router<Text>) {
  router.with(http.Options { time_limit: 2m, memory: 4 << 30 }, group => {
    group.read("GET /matches", report)
  })
}

data FolderView is Json { path: Text, files: Int, contents: Int, bytes: Int }

fn FolderView.new(survey: Survey, id: FolderId) -> FolderView {
  folder = survey.folders[id]
  FolderView {
    path: survey.path(id),
    files: folder.end_file - folder.first_file,
    contents: folder.contents.size,
    bytes: folder.bytes,
  }
}

data PairView is Json { folder: FolderView, other: FolderView, shared: matches.Shared }

fn views(survey: Survey, pairs: [Pair]) -> List<PairView> {
  pairs.map(pair => PairView {
    folder: FolderView(survey, pair.folder),
    other: FolderView(survey, pair.other),
    shared: pair.shared,
  })
}

data Wanted is http.Query {
  under: TreePath?,
  similarity: matches.Percent = 80,
  limit: matches.Limit = 50,
}

data Report is Json { identical: List<PairView>, contained: List<PairView>, near: List<PairView> }

fn report(_: SignedIn<Text>, request: Request, wanted: Wanted) -> Report {
  database.read(request, state => {
    survey = Survey(state.files, tree_path.prefix(wanted.under))
    found = matches.find(survey, wanted.similarity, wanted.limit)
    Report {
      identical: views(survey, found.identical),
      contained: views(survey, found.contained),
      near: views(survey, found.near),
    }
  })
}
