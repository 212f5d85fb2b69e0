// A preview is true because it shows the outcomes, which are.
part of retire_routes

spec fn Preview.shows(self, outcomes: [Outcome]) -> Bool {
  @retirements.size == outcomes.size and every at, view in @retirements { view.shows(outcomes[at]) }
}

spec fn OutcomeView.shows(self, outcome: Outcome) -> Bool {
  @retire == outcome.choice.retire
    and @keep == outcome.choice.keep
    and lists(@rescued, outcome, :rescued)
    and lists(@elsewhere, outcome, :elsewhere)
}

spec fn lists(views: [DepartureView], outcome: Outcome, fate: Fate) -> Bool {
  (every view in views {
    any gone in outcome.departures { gone.fate == fate and view.shows(gone) }
  })
    and every gone in outcome.departures {
      gone.fate != fate or any view in views { view.shows(gone) }
    }
}

spec fn DepartureView.shows(self, gone: retire.Departure) -> Bool {
  @path == gone.path and @bytes == gone.file.blob.size and @live_copy == gone.live_copy
}

proof fn preview_is_true(
  shown: Preview,
  outcomes: [Outcome],
  choices: [Choice],
  masters: Masters,
  before: live.Files,
  after: live.Files,
) {
  require shown.shows(outcomes) and outcomes.size == choices.size
  require every at, outcome in outcomes {
    outcome.choice == choices[at]
      and outcome.lists_folder(before)
      and outcome.is_true_of(masters, before, after)
  }

  require every path: Text {
    live.is_new(path, after, before) == any outcome in outcomes { outcome.rescues_to(path) }
  }

  claim shown.is_true(choices, masters, before, after)
}
