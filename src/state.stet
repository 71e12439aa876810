// What the server saves, and the rules that it follows. Rows are held in memory, and each change is
// synced to a log on disk before the reply is sent.
import server/members
import server/private_rows { Private }
import server/saved_state
import server/store
import ./decisions { Decision }
import ./footage { Take, TakeIndexes }
import ./roles { Role }

// A form shows the message that follows each `where`.
pub type UserName = Text
  where not it.is_blank() and it.char_count() <= 100, "Enter a name of up to 100 characters."

// Someone with no `email` has no account.
pub data Profile { name: UserName, email: Text? }

pub type State {
  // By the person's id, which is their account's if they have one. Each row is that person's own.
  pub profiles: store.Table<Text, Private<Profile>> = store.Table(),
  // By the person's id, and how many they had made before. Their latest is the one in force.
  pub decisions: store.Table<(Text, Int), Private<Decision>> = store.Table(),
  pub takes: store.Table<Text, Take, store.InMemory, TakeIndexes> = store.Table(),
}

pub State is store.Tables

pub const database = saved_state.Database<State>.new()

// Users sign in with an email address that they've shown is theirs. Their session is in a cookie.
pub const store_options: saved_state.Options = saved_state.Options {
  members: members.Options {
    token_transport: :cookie,
    names: :confirmed_emails,
    // So that an admin who leaves can be removed by another. Any admin can then demote or disable
    // the rest, so say that in your README.
    top_role: Role.admin.rank(),
  },
}

pub State is saved_state.Stored {
  keeps_members = true
  keeps_jobs = true
  staff_role = Role.editor.rank()  // The lowest rank for an export that takes `Staff`.

  // This runs after every change, whichever mutation, job or sign-up made it. If a rule is broken,
  // nothing is saved. state.tests breaks each one on purpose.
  fn rules(before: State, after: State, edit tx: saved_state.Tx) {
    State { profiles, decisions, takes } = after
    is_editor = tx.role >= Role.editor.rank()

    only_own_name = profiles.all_changes(before.profiles, (id, _, _) => id == tx.user_id)
    tx.guard_rule("only an editor can set someone else's name", only_own_name or is_editor)

    only_own_answers = decisions.all_changes(before.decisions, (key, _, decision) => {
      key.0 == tx.user_id and decision?.owner == tx.user_id
    })

    kept_own_answers = tx.keeps_rule("only a performer changes their permission", only_own_answers)
    proved require kept_own_answers

    is_history_fixed = decisions.all_old_rows(before.decisions, _ => false)
    kept_history = tx.keeps_rule("an answer is never altered or erased", is_history_fixed)
    proved require kept_history

    is_footage_untouched = takes.all_changes(before.takes, (_, _, _) => false)
    kept_footage =
      tx.keeps_rule("only an editor changes the footage", is_editor or is_footage_untouched)
    proved require kept_footage
  }
}
