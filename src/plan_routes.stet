// The plan, which proposes a batch that retires the spare folders, and changes nothing.
import json { Json }
import server/http { Request }
import server/verbs { Verbs }
import ./live
import ./masters { Masters }
import ./ranges { Limit, Percent }
import ./retire { Choice }
import ./roles { Manager }
import ./route_limits
import ./spares
import ./state { database }
import ./survey { Survey }
import ./tree_path { TreePath }

pub fn add_routes(edit router: http.Router<Text>) {
  router.with(route_limits.whole_store, group => { group.read("GET /plan", propose) })
}

data Wanted is http.Query { under: TreePath?, coverage: Percent = 80, limit: Limit = 1000 }

data Plan is Json { retirements: List<Choice>, skipped: List<Text>, remaining: Int }

fn propose(_: Manager, request: Request, wanted: Wanted) -> Plan {
  database.read(request, state => Plan(state.files, Masters(state.marked), wanted))
}

fn Plan.new(files: live.Files, masters: Masters, wanted: Wanted) -> Plan {
  // The batch meets all of `retire.apply`'s conditions but one: that the rescued files' paths fit.
  claim retire.are_fair(result.retirements, files, masters)
  claim result.retirements.size <= wanted.limit

  // Each kept folder is in a master, so `retire.apply` leaves all that's retired in a master.
  claim every choice in result.retirements { spares.is_for_a_master(choice, files, masters) }

  choices = spares.find(files, masters, wanted.under, wanted.coverage)
  var plan = Plan { retirements: [], skipped: [], remaining: choices.size }
  var rescuer = retire.Rescuer(files, masters)
  for at, choice in choices {
    invariant every planned in plan.retirements { choices[..at].has(planned) }

    if plan.retirements.size == wanted.limit { break }
    plan.remaining -= 1

    // allow(lost-edit): a plan is a dry run
    if rescuer.rescue_if_it_fits(choice) {
      plan.retirements.push(choice)
    } else {
      plan.skipped.push(choice.retire)
    }
  }

  proof spares.choices_are_fair(plan.retirements, files, masters)
  plan
}
