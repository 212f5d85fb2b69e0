// Accounts, and shutting them out.
import json
import tasks
import server/scenarios {
  TestClient, anonymous, as_user, kill, power_loss, program_is_running, run_command, start,
}
import /src/main { with_server }
import /src/roles { Role }
import ./steps { hire, hired, log_in, retired, try_log_in, upload_all }

with scenarios

// The names of those whom the list of staff shows as disabled.
fn disabled_staff(manager: TestClient) -> List<Text> {
  staff = manager.get("/staff")
  List
    .filled_by(staff.int_at("staff.size"), i => "staff.{i}")
    .filter(account => staff.json_at("{account}.disabled") == "true")
    .map(account => staff.text_at("{account}.name"))
}

// Stops the server, and checks that it won't start with these settings.
fn expect_no_start(variables: Str, reason: Str) {
  if program_is_running() { kill() }
  ended = run_command(variables)
  expect ended.exit_code == 2 and ended.stdout == ""
  expect ended.stderr.contains("SHUT_OUT: {reason}")
}

const no_such_account = "there's no such account"
const last_admin = "that's the last admin who isn't shut out"

test "staff are added and shut out only by those above them" {
  with_server(() => {
    (manager, clerk) = (hired("wanjiku", "manager"), hired("otieno", "clerk"))
    expect hire(clerk, "kip", "clerk").status() == 403
    expect hire(manager, "kip", "admin").status() == 403

    staff = manager.get("/staff")
    expect staff.int_at("staff.size") == 3 and staff.text_at("staff.2.role") == "clerk"
    expect manager.delete("/staff/{staff.text_at("staff.0.id")}").status() == 403
    expect manager.delete("/staff/{staff.text_at("staff.2.id")}").status() == 204
    expect log_in("amina").delete("/staff/{staff.text_at("staff.1.id")}").status() == 204
    expect clerk.get("/files").status() == 401 and manager.get("/files").status() == 401
  })
}

test "SHUT_OUT shuts out an admin for good, and her name stays on what she did" {
  with_server(() => {
    (amina, baraka) = (log_in("amina"), hired("baraka", "admin"))
    upload_all(amina, "loans/a=ledger old/a=ledger")
    _ = retired(amina, "old", "loans")

    // Each of these starts has her ADMIN_NAME and password too.
    for leaver in ["amina", "amina", ""] {
      start(["SHUT_OUT={leaver}"])
      expect amina.get("/files").status() == 401
      expect try_log_in("amina").text_at("error") == "shut_out"
      expect disabled_staff(baraka) == ["amina"]
      expect baraka.get("/retirements").text_at("retirements.0.retired.by") == "amina"
      power_loss()
    }
  })
}

test "the server won't start if SHUT_OUT names nobody, or the last admin with no successor" {
  with_server(() => {
    _ = hired("baraka", "admin")
    _ = hired("wanjiku", "manager")
    start(["SHUT_OUT=amina"])
    expect_no_start("SHUT_OUT=baraka", last_admin)
    expect_no_start("SHUT_OUT=nobody", no_such_account)

    // Neither a name that's taken nor a password that's too short adds an admin.
    expect_no_start("ADMIN_NAME=wanjiku SHUT_OUT=baraka", last_admin)
    expect_no_start("ADMIN_NAME=chebet ADMIN_PASSWORD=short SHUT_OUT=baraka", last_admin)
    start(["SHUT_OUT="])
    expect disabled_staff(log_in("baraka")) == ["amina"]

    start(["ADMIN_NAME=chebet", "ADMIN_PASSWORD=chebet password", "SHUT_OUT=baraka"])
    expect log_in("chebet").get("/staff").text_at("staff.3.role") == "admin"
    expect try_log_in("baraka").text_at("error") == "shut_out"
  })
}

test "SHUT_OUT takes an account of any role" {
  with_server(() => {
    leaver = hired("otieno", each(Role.all).name)
    start(["SHUT_OUT=otieno"])
    expect leaver.get("/files").status() == 401 and disabled_staff(log_in("amina")) == ["otieno"]
  })
}

test "SHUT_OUT takes just the spellings of a name that a login does" {
  with_server(() => {
    amina = log_in("amina")
    expect hire(amina, "René M", "clerk").status() == 201
    (name, is_same) = each(
      ("rENÉ m", true),
      ("Rene\u{301} M", true),
      (" René M\t\r\n", true),
      ("René M\u{a0}", false),
      ("René  M", false),
      ("Rene M", false),
      (" ", false),
    )

    login = json.object().put("name", name).put("password", "René M password").finish()
    expect (anonymous().post("/login", login).status() == 200) == is_same
    if is_same {
      start(["SHUT_OUT={name}"])
      expect disabled_staff(amina) == ["René M"]
    } else {
      expect_no_start("SHUT_OUT='{name}'", no_such_account)
    }
  })
}

test "whatever fails as the only admin is replaced, she's never served again" {
  set_time_limit(120s)
  with_server(() => {
    amina = log_in("amina")
    simulate(() => {
      start(["ADMIN_NAME=chebet", "ADMIN_PASSWORD=chebet password", "SHUT_OUT=amina"])
      expect amina.get("/files").end is not :status(200)
    })

    expect amina.get("/files").status() == 401 and disabled_staff(log_in("chebet")) == ["amina"]
  })
}

test "admins can't shut out each other or themselves, even at the same moment" {
  with_server(() => {
    admins = [log_in("amina"), hired("baraka", "admin")]
    staff = admins[0].get("/staff")
    statuses = simulate(only: [], () => tasks.map_index(4, i => {
      admins[i / 2].delete("/staff/{staff.text_at("staff.{i % 2}.id")}").status()
    }))

    expect statuses == [403, 403, 403, 403] and disabled_staff(admins[0]).is_empty()
  })
}

test "a clerk replaces the password that they were given" {
  with_server(() => {
    change = `{"old_password":"otieno password","new_password":"known only to me"}`
    clerk = as_user("otieno").with_login(hired("otieno", "clerk").put("/password", change))
    expect anonymous().post("/login", "name=otieno&password=otieno+password", :form).status() == 401
    expect clerk.get("/files").status() == 200
    expect clerk.post("/logout", "").status() == 204
    expect clerk.get("/files").status() == 401
  })
}
