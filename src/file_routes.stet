// The routes for live files, which all staff may use.
import error
import json { Json }
import tasks
import server/attachments { File }
import server/blobs
import server/http { Request, SignedIn }
import server/rules
import server/verbs { Verbs }
import ./live
import ./paging
import ./state { database }
import ./tree_path { TreePath }

const max_file_bytes = 4 << 30

// Every upload counts against one quota, since the files are the cooperative's and not a clerk's.
const quota_owner = "cooperative"

pub fn add_routes(edit router: http.Router<Text>) {
  router.read("GET /files", list)
  router.stream("GET /files/*", download)

  // Checking the largest stored file takes seconds.
  router.with(http.Options { max_body: max_file_bytes, stream_body: true, cpu: 60s }, group => {
    group.write_stream("PUT /files/*", upload)
  })
}

data FileView is Json { path: Text, bytes: Int, sha256: Text }

fn FileView.new(path: Str, file: File) -> FileView {
  FileView { path, bytes: file.blob.size, sha256: file.sha256 }
}

fn upload(caller: SignedIn<Text>, edit out: http.Stream, rest: http.Rest, request: Request) {
  path = TreePath.of(rest.text)
    else fail error.bad_request("a path is 1 to 32 names joined by /, in 1,024 bytes", "bad_path")

  stored = database.state().files.get(path)
  is_damaged = stored is some(file) and not is_readable(file)
  author = rules.caller(caller)
  attachments.receive(
    request,
    // A repeated key would get the first upload's reply, and mend nothing.
    if is_damaged { author.ignore_idempotency_key() } else { author },
    database.upload_folder(),
    max_file_bytes,
    edit out,
    database,
    (_, _) => quota_owner,
    (state, _, file) => {
      is_new = live.add(edit state.files, path, file) catch live.PathTaken(_) {
        fail error.conflict("another file or folder is in the way", "path_taken")
      }

      // A file that came here while the body was being sent is unchecked, so it's replaced too.
      is_intact = not is_damaged and state.files.get(path) == stored
      if not is_new and not is_intact { state.files.put(path, file) }
      http.json_of(if is_new { 201 } else { 200 }, FileView(path, file))
    },
  )
}

// Reads all of a stored file, with the checks that a download makes. Any failure counts against it,
// since it's harmless to replace a good file with the same content.
fn is_readable(file: File) -> Bool {
  blobs.read(database.upload_folder(), file.blob, 0, file.blob.size, _ => {
    if not tasks.yield_now() { fail error.new(503, "the upload was canceled") }
  }) catch _ {
    return false
  }

  true
}

data Scope is http.Query { under: TreePath? }
data FileList is Json { files: List<FileView>, next: Text? }

fn list(_: SignedIn<Text>, request: Request, scope: Scope, wanted: paging.Wanted) -> FileList {
  database.read(request, state => {
    rows = state.files.all().with_prefix(tree_path.prefix(scope.under))
    page = rows.page(wanted.from, wanted.limit, (path, file) => FileView(path, file))
    FileList { files: page.items, next: page.next }
  })
}

fn download(_: SignedIn<Text>, edit out: http.Stream, rest: http.Rest, request: Request) {
  send(request, rest.text, error.found(database.state().files.get(rest.text)), edit out)
}

pub fn send(request: Request, path: Str, file: File, edit out: http.Stream) {
  name = tree_path.last_name(path)
  attachments.send(
    request,
    database.upload_folder(),
    file,
    "application/octet-stream",
    name,
    edit out,
  )
}
