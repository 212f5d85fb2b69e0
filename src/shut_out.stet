// The setting SHUT_OUT, by which whoever runs the server can shut out anyone, even an admin.
import settings
import server/members
import server/rules
import server/saved_state { Tx }
import ./roles { Role }
import ./state { database }

// Call this before serving. It fails, and changes nothing, if the server mustn't start.
pub fn apply(name: Str) {
  if name.is_empty() { return }
  database.change(rules.no_caller(), (_, tx) => disable(edit tx, name))
}

fn disable(edit tx: Tx, name: Str) {
  // Whoever is shut out, another admin isn't.
  claim members.disable.calls.size <= 1
  claim before members.disable(_, id, _, _) {
    any other in (old tx).members.list().items {
      other.id != id and other.role == Role.admin.rank and not other.disabled
    }
  }

  leaver =
    tx.members.by_name(name) else fail settings.invalid("SHUT_OUT", "there's no such account")
  if leaver.disabled { return }

  staying = tx.members.list().items.filter(member => not member.disabled and member.id != leaver.id)
  if not staying.any(member => Role.of_rank(member.role) is :admin) {
    fail settings.invalid("SHUT_OUT", "that's the last admin who isn't shut out")
  }

  tx.allow_when_full()
  members.disable(edit tx, leaver.id, members.allowed_by_app(), database)
}
