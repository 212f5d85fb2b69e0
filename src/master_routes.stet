// The routes for master folders. All staff may list them, and managers may mark and unmark them.
import error
import json { Json }
import server/http { Request, Response, SignedIn }
import server/verbs { Verbs }
import ./archive { Stamp }
import ./marks { Marks }
import ./roles { Manager }
import ./state { database, stamp_of }

pub fn add_routes(edit router: http.Router<Text>) {
  router.read("GET /masters", list)
  router.write("PUT /masters/*", mark)
  router.write("DELETE /masters/*", unmark)
}

data MasterView is Json { path: Text, marked: Stamp }

fn MasterView.new(marked: Marks, path: Str) -> MasterView {
  MasterView { path, marked: marked.get(path) else panic("the folder is marked") }
}

data MasterList is Json { masters: List<MasterView> }

fn list(_: SignedIn<Text>, request: Request) -> MasterList {
  database.read(request, state => {
    MasterList { masters: marks.paths(state.marked).map(path => MasterView(state.marked, path)) }
  })
}

fn mark(caller: Manager, request: Request, rest: http.Rest) -> Response {
  database.write(request, caller, (state, tx) => {
    is_new = marks.add(edit state.marked, state.files, rest.text, stamp_of(tx)) catch refusal {
      fail error_for(refusal)
    }

    http.json_of(if is_new { 201 } else { 200 }, MasterView(state.marked, rest.text))
  })
}

fn error_for(refusal: marks.Refusal) -> error.Error {
  match refusal {
    :no_such_folder => error.new(404, "there's no such live folder", "no_such_folder")
    :masters_overlap => error.conflict("it's inside or around another master", "masters_overlap")
    :too_many_masters => error.conflict("there can only be 100 masters", "too_many_masters")
  }
}

fn unmark(caller: Manager, request: Request, rest: http.Rest) -> Response {
  database.write(request, caller, (state, _) => {
    if not state.marked.has(rest.text) { fail error.not_found() }
    state.marked.remove(rest.text)
    http.empty(204)
  })
}
