// Makes the account that the settings name the one head librarian, as the server starts.
import error
import settings
import server/account
import server/members
import server/rules
import server/saved_state { Tx }
import ./roles
import ./state { database, Head }

// The name and password that the server was given.
pub type Given { name: Text, password: settings.Secret, password_hash: Text }

// Returns none if neither is set. Fails if just one is, or if the password isn't allowed.
pub fn read_settings() -> Given? {
  match (settings.text("LIBRARIAN_NAME"), settings.secret("LIBRARIAN_PASSWORD")) {
    (none, none) => none
    (none, some(_)) => fail settings.invalid("LIBRARIAN_NAME", "it isn't set")
    (some(_), none) => fail settings.invalid("LIBRARIAN_PASSWORD", "it isn't set")
    (some(name), some(password)) => Given {
      name: copy Str(name),
      password,
      password_hash: account.hash_env_password("LIBRARIAN_PASSWORD", account.PasswordRules {}),
    }
  }
}

// This is one change, so no account changes if it fails. The server mustn't start then.
pub fn install(given: Given) {
  named = database.members().any_by_name(given.name)
  if named is some(member) and is_installed(member.id) { return }

  password = members.hash_password(given.password.expose(), database)
  heads = database.members().list().items.filter(member => member.role >= roles.head_librarian)
  database.change(rules.no_caller(), (state, tx) => {
    tx.allow_when_full()
    permission = members.allowed_by_app()
    id = named?.id else add_account(edit tx, given.name)
    for earlier in heads {
      if earlier.id != id {
        members.set_role(edit tx, earlier.id, roles.student, permission, database)
      }
    }

    members.set_role(edit tx, id, roles.head_librarian, permission, database)
    members.set_password(edit tx, id, password, permission, database)  // This ends their sessions.
    state.head = Head { id, password_hash: given.password_hash }
  })
}

// Whether an earlier start made this member the head, with the password that's set now.
fn is_installed(id: Str) -> Bool {
  head = database.state().head else return false
  head.id == id
    and account.hash_env_password_if_changed(
      "LIBRARIAN_PASSWORD",
      account.PasswordRules {},
      head.password_hash,
    ) is none
}

// Returns the new member's id.
fn add_account(edit tx: Tx, name: Str) -> Text {
  member = members.add_account(
    edit tx,
    name,
    members.no_password(),
    database,
  ) catch error.Error { status: 400, .. } {
    fail settings.invalid("LIBRARIAN_NAME", "a member can't have that name")
  }

  member.id
}
