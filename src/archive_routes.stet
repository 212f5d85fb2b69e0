// The routes for the recoverable area. All staff may look in it.
import error
import json { Json }
import server/http { Request, SignedIn }
import server/verbs { Verbs }
import ./archive { Retirement, Stamp }
import ./file_routes
import ./paging
import ./state { database }

pub fn add_routes(edit router: http.Router<Text>) {
  router.read("GET /retirements", list)
  router.read("GET /retirements/:id/files", list_files)
  router.stream("GET /retirements/:id/files/*", download)
}

pub data RetirementView {
  id: Text,
  folder: Text,
  kept: Text,
  files: Int,
  rescued: Int,
  retired: Stamp,
}

pub RetirementView is Json

pub fn RetirementView.new(id: Str, retirement: Retirement) -> RetirementView {
  Retirement { folder, kept, files, rescued, retired } = retirement
  RetirementView { id, folder, kept, files, rescued, retired }
}

data RetirementList is Json { retirements: List<RetirementView>, next: Text? }

// The latest is first.
fn list(_: SignedIn<Text>, request: Request, wanted: paging.Wanted) -> RetirementList {
  database.read(request, state => {
    rows = state.archive.retirements.all().reversed()
    page = rows.page(wanted.from, wanted.limit, (id, retirement) => RetirementView(id, retirement))
    RetirementList { retirements: page.items, next: page.next }
  })
}

data FileView is Json { path: Text, bytes: Int, sha256: Text, rescued_to: Text? }
data FileList is Json { files: List<FileView>, next: Text? }

fn list_files(_: SignedIn<Text>, request: Request, id: Str, wanted: paging.Wanted) -> FileList {
  database.read(request, state => {
    if not state.archive.retirements.has(id) { fail error.not_found() }
    rows = state.archive.files.all().under(id)
    page = rows.page(wanted.from, wanted.limit, ((_, path), row) => {
      FileView {
        path,
        bytes: row.file.blob.size,
        sha256: row.file.sha256,
        rescued_to: row.rescued_to,
      }
    })

    FileList { files: page.items, next: page.next }
  })
}

fn download(_: SignedIn<Text>, edit out: http.Stream, id: Str, rest: http.Rest, request: Request) {
  row = error.found(database.state().archive.files.get((id, rest.text)))
  file_routes.send(request, rest.text, row.file, edit out)
}
