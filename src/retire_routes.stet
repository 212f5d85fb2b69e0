// The routes by which a manager previews and applies retirements.
import error
import json { Json }
import server/http { Request, Response }
import server/saved_state { Tx }
import server/verbs { Verbs }
import ./archive_routes { RetirementView }
import ./live
import ./retire { Choice, Fate, Outcome }
import ./roles { Manager }
import ./state { State, database, stamp_of }

pub fn add_routes(edit router: http.Router<Text>) {
  // However large the folders are, they go in one change, so that none is ever half retired.
  router.with(
    http.Options { time_limit: 2m, memory: 4 << 30, cpu: 60s, max_body: 4 << 20 },
    group => {
      group.read("POST /retirements/preview", preview)
      group.write("POST /retirements", apply)
    },
  )
}

type Choices = List<Choice> where 1 <= it.size <= 1000

fn apply_or_refuse(edit files: live.Files, choices: [Choice]) -> List<Outcome> {
  retire.apply(edit files, choices) catch refusal {
    fail match refusal {
      :no_such_folder => error.new(404, "there's no such live folder", "no_such_folder")
      :retired_twice => error.bad_request("two of the folders to retire overlap", "retired_twice")
      :kept_folder_retired =>
        error.conflict("nothing would be left of a folder to keep", "kept_folder_retired")
      :rescue_path_too_long =>
        error.conflict("a rescued file's path would be too long or deep", "path_too_long")
    }
  }
}

data DepartureView is Json { path: Text, bytes: Int, live_copy: Text }

data OutcomeView is Json {
  retire: Text,
  keep: Text,
  files: Int,
  rescued: List<DepartureView>,
  elsewhere: List<DepartureView>,
}

fn OutcomeView.new(outcome: Outcome) -> OutcomeView {
  OutcomeView {
    retire: outcome.choice.retire,
    keep: outcome.choice.keep,
    files: outcome.departures.size,
    rescued: with_fate(outcome, :rescued),
    elsewhere: with_fate(outcome, :elsewhere),
  }
}

fn with_fate(outcome: Outcome, fate: Fate) -> List<DepartureView> {
  outcome.departures.filter(gone => gone.fate == fate).map(gone => {
    DepartureView { path: gone.path, bytes: gone.file.blob.size, live_copy: gone.live_copy }
  })
}

data Proposal is Json { retirements: Choices }
data Preview is Json { fingerprint: Text, retirements: List<OutcomeView> }

fn preview(_: Manager, request: Request, proposal: Proposal) -> Preview {
  database.read(request, state => {
    var files = copy state.files

    // allow(lost-edit): a preview is a dry run
    outcomes = apply_or_refuse(edit files, proposal.retirements)
    Preview {
      fingerprint: retire.fingerprint(outcomes),
      retirements: outcomes.map(outcome => OutcomeView(outcome)),
    }
  })
}

// With a preview's fingerprint, it's only applied if it would do just what the manager saw.
data Order is Json { retirements: Choices, fingerprint: Text? }
data Applied is Json { retirements: List<RetirementView> }

fn apply(caller: Manager, request: Request, order: Order) -> Response {
  database.write(request, caller, (state, tx) => {
    retirements = carry_out(edit state, edit tx, order)
    http.json_of(201, Applied { retirements })
  })
}

fn carry_out(edit state: State, edit tx: Tx, order: Order) -> List<RetirementView> {
  // Each file is still live, or else it's kept under a retirement that the reply names.
  claim if succeeds {
    every path: Text {
      if (old state.files).row(path) is some(file) {
        identical(state.files.row(path), some(file))
          or any done in result { state.archive.holds(done.id, path, file) }
      }
    }
  }

  claim state.archive.keeps_all(old state.archive)

  outcomes = apply_or_refuse(edit state.files, order.retirements)
  if order.fingerprint is some(seen) and seen != retire.fingerprint(outcomes) {
    fail error.conflict("the folders have changed since that preview", "stale_preview")
  }

  var retirements = List<RetirementView>()
  for at, outcome in outcomes {
    invariant retirements.size == at and every done in 0..at {
      every gone in outcomes[done].departures {
        state.archive.holds(retirements[done].id, gone.path, gone.file)
      }
    }

    id = tx.new_id()
    retirements.push(RetirementView(id, state.archive.add(id, outcome, stamp_of(tx))))
  }

  retirements
}
