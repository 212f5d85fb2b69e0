// The setting SHUT_OUT, by which whoever runs the server can shut out anyone, even an admin.
import settings
import server/members { Member }
import server/rules
import ./roles { Role }
import ./state { database }

// Call this before serving. It fails, and changes nothing, if the server mustn't start.
pub fn apply(name: Str) {
  if name.is_empty() { return }
  database.change(rules.no_caller(), (_, tx) => {
    leaver =
      tx.members.by_name(name) else fail settings.invalid("SHUT_OUT", "there's no such account")
    if leaver.disabled { return }
    if not leaves_an_admin(tx.members.list().items, leaver.id) {
      fail settings.invalid("SHUT_OUT", "that's the last admin who isn't shut out")
    }

    tx.allow_when_full()
    members.disable(edit tx, leaver.id, members.allowed_by_app(), database)
  })
}

fn leaves_an_admin(staff: [Member], leaver_id: Str) -> Bool {
  staff.any(other => other.id != leaver_id and other.role == Role.admin.rank and not other.disabled)
}
