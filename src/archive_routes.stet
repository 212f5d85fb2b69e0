// The routes for the recoverable area. All staff may look in it, and managers may restore from it.
import error
import format
import json { Json }
import url
import server/http { Request, Response, SignedIn }
import server/verbs { Verbs }
import ./archive { RescuedCopies, Restoration, Restored, Retirement, Stamp }
import ./file_routes
import ./masters { Masters }
import ./paging
import ./roles { Manager }
import ./route_limits
import ./state { database, stamp_of }
import ./tree_path { ReachablePath }

pub fn add_routes(edit router: http.Router<Text>) {
  router.read("GET /retirements", list)
  router.read("GET /retirements/:id/files", list_files)
  router.stream("GET /retirements/:id/files/*", download)

  // Like a retirement, this is one change however large the folder is.
  router.with(route_limits.whole_store, group => {
    group.write("POST /retirements/:id/restore", restore)
  })
}

pub data RetirementView {
  id: Text,
  folder: Text,
  kept: Text,
  files: Int,
  rescued: Int,
  retired: Stamp,
  restored: Restoration?,
}

pub RetirementView is Json

pub fn RetirementView.new(id: Str, retirement: Retirement) -> RetirementView {
  Retirement { folder, kept, files, rescued, retired, restored } = retirement
  RetirementView { id, folder, kept, files, rescued, retired, restored }
}

data RetirementList is Json { retirements: List<RetirementView>, next: Text? }

// The latest is first.
fn list(_: SignedIn<Text>, request: Request, wanted: paging.Wanted) -> RetirementList {
  database.read(request, state => {
    rows = state.archive.retirements.all().reversed()
    page = rows.page(wanted.from, wanted.limit, (id, retirement) => RetirementView(id, retirement))
    RetirementList { retirements: page.items, next: page.next }
  })
}

data FileView is Json { path: Text, bytes: Int, sha256: Text, rescued_to: Text? }
data FileList is Json { files: List<FileView>, next: Text? }

fn list_files(_: SignedIn<Text>, request: Request, id: Str, wanted: paging.Wanted) -> FileList {
  database.read(request, state => {
    if not state.archive.retirements.has(id) { fail error.not_found() }
    rows = state.archive.files.all().under(id)
    page = rows.page(wanted.from, wanted.limit, ((_, path), row) => {
      FileView {
        path,
        bytes: row.file.blob.size,
        sha256: row.file.sha256,
        rescued_to: row.rescued_to,
      }
    })

    FileList { files: page.items, next: page.next }
  })
}

fn download(_: SignedIn<Text>, edit out: http.Stream, id: Str, rest: http.Rest, request: Request) {
  file_routes.send(
    request,
    rest.text,
    edit out,
    () => database.state().archive.files.get((id, rest.text))?.file,
  )
}

data RestoreOptions is http.Query { to: ReachablePath?, rescued: RescuedCopies = :keep }
data RestoredView is Json { retirement: format.Flat<RetirementView>, removed: Int }

fn restore(
  caller: Manager,
  request: Request,
  id: Str,
  options: RestoreOptions,
  body: http.Body,
) -> Response {
  // A retirement is only restored once, so an option that was ignored couldn't be sent again.
  if not body.bytes.is_empty() or has_unknown_option(request) { fail misplaced_option() }

  database.write(request, caller, (state, tx) => {
    Restored { retirement, removed } = state.archive.restore(
      edit state.files,
      Masters(state.marked),
      id,
      options.to,
      options.rescued,
      stamp_of(tx),
    ) catch refusal {
      fail error_for(refusal)
    }

    view = RetirementView(id, retirement)
    http.json_of(200, RestoredView { retirement: format.Flat(view), removed })
  })
}

fn has_unknown_option(request: Request) -> Bool {
  query = request.target().cut('?').1 else return false
  url.parse_query(query).any(option => option.name != "to" and option.name != "rescued")
}

pub fn misplaced_option() -> error.Error {
  error.bad_request("a restore takes just `to` and `rescued`, in the query, and no body")
}

pub fn is_oversized_restore(request: Request, failure: error.Error) -> Bool {
  request.route() == "/retirements/:id/restore" and failure.status == 413 and request.has_body()
}

fn error_for(refusal: archive.Refusal) -> error.Error {
  match refusal {
    :no_such_retirement => error.not_found()
    :already_restored => error.conflict("it has been restored already", "already_restored")
    :path_taken =>
      error.conflict("a live file is in the way, so name another folder in ?to=", "path_taken")
    :path_too_long => error.conflict("a file's path would be too long or deep", "path_too_long")
  }
}
