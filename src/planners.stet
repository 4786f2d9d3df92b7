// Planners' accounts come from the settings PLANNER_NAME and PLANNER_PASSWORD, at each start.
import settings
import server/account
import server/members
import server/rules
import ./state { database, planner_role }

// Adds the planner if the name is new, and otherwise gives them the password. This fails if that
// can't be saved, so that the server never serves with a password that was meant to be replaced.
pub fn set_up() {
  members.add_admin_from_env("PLANNER_NAME", "PLANNER_PASSWORD", database, planner_role)
  name = settings.text("PLANNER_NAME") else return
  member = database.members().by_name(name) else return
  if member.role < planner_role { return }

  changed = hash_if_changed(database.state().planner_passwords.get(member.id)) catch e {
    if e.status == 503 { fail e }
    Log.line("WARNING: the planner's password stays as it was: {e}")
    return
  }

  if changed is some(hash) { replace_password(member.id, hash) }
}

// Fails if the password is invalid, or with 503 if there's no memory to hash it.
fn hash_if_changed(last: Str?) -> Text? {
  match last {
    some(hash) =>
      account.hash_env_password_if_changed("PLANNER_PASSWORD", account.PasswordRules {}, hash)
    none => account.hash_env_password("PLANNER_PASSWORD", account.PasswordRules {})
  }
}

// This ends the planner's sessions too.
fn replace_password(id: Str, hash: Str) {
  given = settings.secret("PLANNER_PASSWORD") else panic("it has just been hashed")
  password = members.hash_password(given.expose(), database)
  database.change(rules.no_caller(), (state, tx) => {
    tx.allow_when_full()
    members.set_password(edit tx, id, password, members.allowed_by_app(), database)
    state.planner_passwords.put(id, hash)
  })
}
