// The routes for live files, which all staff may use.
import error
import json { Json }
import server/attachments { File }
import server/http { Request, SignedIn }
import server/rules
import server/verbs { Verbs }
import ./live
import ./mend
import ./paging
import ./state { database }
import ./tree_path { TreePath }

const max_file_bytes = 4 << 30

// Every upload counts against one quota, since the files are the cooperative's and not a clerk's.
const quota_owner = "cooperative"

pub fn add_routes(edit router: http.Router<Text>) {
  router.read("GET /files", list)
  router.stream("GET /files/*", download)
  router.with(http.Options { max_body: max_file_bytes, stream_body: true }, group => {
    group.write_stream("PUT /files/*", upload)
  })
}

data FileView is Json { path: Text, bytes: Int, sha256: Text }

fn FileView.new(path: Str, file: File) -> FileView {
  FileView { path, bytes: file.blob.size, sha256: file.sha256 }
}

fn upload(caller: SignedIn<Text>, edit out: http.Stream, rest: http.Rest, request: Request) {
  path = TreePath.of(rest.text)
    else fail error.bad_request("a path is 1 to 32 names joined by /, in 1,024 bytes", "bad_path")
  attachments.receive(
    request,
    // A repeated key would get the first reply, whatever has happened to the file since.
    rules.caller(caller).ignore_idempotency_key(),
    database.upload_folder(),
    max_file_bytes,
    edit out,
    database,
    (_, _) => quota_owner,
    (state, _, file) => {
      is_new = mend.add_or_replace(
        edit state.files,
        edit state.archive,
        path,
        file,
      ) catch live.PathTaken(_) {
        fail error.conflict("another file or folder is in the way", "path_taken")
      }

      http.json_of(if is_new { 201 } else { 200 }, FileView(path, file))
    },
  )
}

data Scope is http.Query { under: TreePath? }
data FileList is Json { files: List<FileView>, next: Text? }

fn list(_: SignedIn<Text>, request: Request, scope: Scope, wanted: paging.Wanted) -> FileList {
  database.read(request, state => {
    rows = state.files.all().with_prefix(tree_path.prefix(scope.under))
    page = rows.page(wanted.from, wanted.limit, (path, file) => FileView(path, file))
    FileList { files: page.items, next: page.next }
  })
}

fn download(_: SignedIn<Text>, edit out: http.Stream, rest: http.Rest, request: Request) {
  send(request, rest.text, edit out, () => database.state().files.get(rest.text))
}

// Sends the file that `find` returns. If an upload replaces that before it's opened, it asks again.
pub fn send(request: Request, path: Str, edit out: http.Stream, find: fn() -> File?) {
  (folder, name) = (database.upload_folder(), tree_path.last_name(path))
  loop {
    file = error.found(find())
    attachments.send(
      request,
      folder,
      file,
      "application/octet-stream",
      name,
      edit out,
    ) catch failure {
      if out.status() == 0 and find() != file { continue }
      fail failure
    }

    return
  }
}
