// The routes by which a manager previews and applies retirements.
part proofs/retire_routes

import error
import json { Json }
import server/http { Request, Response }
import server/saved_state { Tx }
import server/verbs { Verbs }
import ./archive_routes { RetirementView }
import ./live
import ./masters { Masters }
import ./retire { Choice, Fate, Outcome, Side }
import ./roles { Manager }
import ./route_limits
import ./state { State, database, stamp_of }

pub fn add_routes(edit router: http.Router<Text>) {
  // However large the folders are, they go in one change, so that none is ever half retired.
  router.with(
    http.Options { ..route_limits.whole_store, max_body: 4 << 20 },
    large => large.with_errors(send_refusal, group => {
      group.read("POST /retirements/preview", preview)
      group.write("POST /retirements", apply)
    }),
  )
}

type Choices = List<Choice> where 1 <= it.size <= 1000

fn apply_or_refuse(edit files: live.Files, masters: Masters, choices: [Choice]) -> List<Outcome> {
  retire.apply(edit files, masters, choices) catch refusal {
    fail match refusal {
      :no_such_folder(at, side) =>
        refused(404, "no_such_folder", "there's no such live folder", at, side)
      :retired_twice(at) =>
        refused(400, "retired_twice", "two of the folders to retire overlap", at, :retire)
      :master_protected(at, side) =>
        refused(409, "master_protected", "that would take files out of a master", at, side)
      :kept_folder_retired(at) =>
        refused(409, "kept_folder_retired", "nothing would be left of a folder to keep", at, :keep)
      :rescue_path_too_long(at, path) => refused(
        409,
        "path_too_long",
        "a rescued file's path would be too long or deep",
        at,
        :retire,
        path,
      )
    }
  }
}

data RefusalView is Json { error: Text, message: Text, field: Text, file: Text? }

// The server's usual errors have no `file`, so this one carries its own body, which isn't logged.
fn refused(
  status: u16,
  code: error.Sentence,
  message: error.Sentence,
  at: Int,
  side: Side,
  file: Text? = none,
) -> error.Error {
  view = RefusalView {
    error: "{code}",
    message: "{message}",
    field: "retirements[{at}].{side.name}",
    file,
  }

  error.with_attachment(error.new(status, message, code), "refusal", json.encode(view).into_bytes())
}

fn send_refusal(_: Request, failure: error.Error) -> Response {
  [("refusal", body)] = failure.attachments() else fail failure
  http.bytes(failure.status, "application/json", body)
}

data DepartureView is Json { path: Text, bytes: Int, live_copy: Text }

data OutcomeView is Json {
  retire: Text,
  keep: Text,
  files: Int,
  rescued: List<DepartureView>,
  elsewhere: List<DepartureView>,
}

fn OutcomeView.new(outcome: Outcome) -> OutcomeView {
  claim result.shows(outcome)

  OutcomeView {
    retire: outcome.choice.retire,
    keep: outcome.choice.keep,
    files: outcome.departures.size,
    rescued: with_fate(outcome, :rescued),
    elsewhere: with_fate(outcome, :elsewhere),
  }
}

fn with_fate(outcome: Outcome, fate: Fate) -> List<DepartureView> {
  claim lists(result, outcome, fate)

  outcome.departures.filter(gone => gone.fate == fate).map(gone => {
    DepartureView { path: gone.path, bytes: gone.file.blob.size, live_copy: gone.live_copy }
  })
}

data Proposal is Json { retirements: Choices }
data Preview is Json { fingerprint: Text, retirements: List<OutcomeView> }

fn preview(_: Manager, request: Request, proposal: Proposal) -> Preview {
  database.read(request, state => Preview(state.files, Masters(state.marked), proposal.retirements))
}

fn Preview.new(files: live.Files, masters: Masters, choices: [Choice]) -> Preview {
  var scratch = copy files

  // allow(lost-edit): a preview is a dry run
  outcomes = apply_or_refuse(edit scratch, masters, choices)
  Preview {
    fingerprint: retire.fingerprint(outcomes),
    retirements: outcomes.map(outcome => OutcomeView(outcome)),
  }
}

// With a preview's fingerprint, it's only applied if it would do just what the manager saw.
data Order is Json { retirements: Choices, fingerprint: Text? }
data Applied is Json { retirements: List<RetirementView> }

fn apply(caller: Manager, request: Request, order: Order) -> Response {
  database.write(request, caller, (state, tx) => {
    retirements = carry_out(edit state, edit tx, order)
    proof live.index_has_every_content(state.files)
    http.json_of(201, Applied { retirements })
  })
}

fn carry_out(edit state: State, edit tx: Tx, order: Order) -> List<RetirementView> {
  // Each file is still live, or else it's kept under a retirement that the reply names.
  claim if succeeds {
    every path: Text {
      if (old state.files).row(path) is some(file) {
        identical(state.files.row(path), some(file))
          or (state.files.row(path) is none
            and any done in result { state.archive.holds(done.id, path, file) })
      }
    }
  }

  claim if succeeds { live.keeps_contents(state.files, old state.files) }
  claim if succeeds {
    every master: Text {
      if state.marked.row(master) is not none {
        live.keeps_contents_in(master, state.files, old state.files)
      }
    }
  }

  claim identical(state.marked, old state.marked)
  claim state.archive.keeps_all(old state.archive)

  outcomes = apply_as_previewed(edit state.files, Masters(state.marked), order)
  var retirements = List<RetirementView>()
  for at, outcome in outcomes {
    invariant retirements.size == at and every done in 0..at {
      every gone in outcomes[done].departures {
        state.archive.holds(retirements[done].id, gone.path, gone.file)
      }
    }

    id = tx.new_id()
    retirements.push(RetirementView(id, state.archive.add(id, outcome, stamp_of(tx))))
  }

  retirements
}

fn apply_as_previewed(edit files: live.Files, masters: Masters, order: Order) -> List<Outcome> {
  // It does what a preview of the same files shows, and accepts no fingerprint but that preview's.
  claim if succeeds and Preview(old files, masters, order.retirements) returns shown {
    shown.is_true(order.retirements, masters, old files, files)
      and (order.fingerprint is none or order.fingerprint == shown.fingerprint)
  }

  outcomes = apply_or_refuse(edit files, masters, order.retirements)
  prove every shown: Preview {
    if shown.shows(outcomes) { shown.is_true(order.retirements, masters, old files, files) }
  } by {
    preview_is_true(shown, outcomes, order.retirements, masters, old files, files)
  }

  if order.fingerprint is some(seen) and seen != retire.fingerprint(outcomes) {
    fail error.conflict("the folders have changed since that preview", "stale_preview")
  }

  outcomes
}

// Whether it has a true view of each choice, and the only new files are those listed as rescued.
spec fn Preview.is_true(
  self,
  choices: [Choice],
  masters: Masters,
  before: live.Files,
  after: live.Files,
) -> Bool {
  @retirements.size == choices.size
    and (every at, view in @retirements {
      view.retire == choices[at].retire
        and view.keep == choices[at].keep
        and view.is_true(choices[at], masters, before, after)
    })
    and every path: Text {
      live.is_new(path, after, before) == any view in @retirements {
        any gone in view.rescued { gone.live_copy == path }
      }
    }
}

// Whether each listed file is what its list says, and the kept folder has a copy of all the others.
spec fn OutcomeView.is_true(
  self,
  choice: Choice,
  masters: Masters,
  before: live.Files,
  after: live.Files,
) -> Bool {
  (every gone in @rescued { gone.is_true(:rescued, choice, masters, before, after) })
    and (every gone in @elsewhere { gone.is_true(:elsewhere, choice, masters, before, after) })
    and every path: Text {
      if path.starts_with("{@retire}/") and before.row(path) is some(file) {
        (any gone in @rescued { gone.path == path })
          or (any gone in @elsewhere { gone.path == path })
          or any kept: Text {
            kept.starts_with("{@keep}/") and after.row(kept)?.sha256 == file.sha256
          }
      }
    }
}

spec fn DepartureView.is_true(
  self,
  fate: Fate,
  choice: Choice,
  masters: Masters,
  before: live.Files,
  after: live.Files,
) -> Bool {
  @path.starts_with("{choice.retire}/")
    and before.row(@path) is some(file)
    and @bytes == file.blob.size
    and fate.is_true(file.sha256, @live_copy, choice, masters, before, after)
}
