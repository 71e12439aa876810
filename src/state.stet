// What the server saves, and the rules that it follows. Rows are held in memory, and each change is
// synced to a log on disk before the reply is sent.
import server/members
import server/private_rows { Private }
import server/saved_state
import server/store
import ../share/frames { Span }
import ./changes
import ./decisions { Decision }
import ./edit_records { Import, Removal }
import ./footage { Appearance, AppearanceIndexes, Piece, PieceIndexes, Take, TakeIndexes, Video }
import ./meaning {
  are_appearances_of, are_decisions_of, are_removals_of, is_latest, remembers_the_cut,
  traces_every_loss,
}
import ./roles { Role }

// A form shows the message that follows each `where`.
pub type UserName = Text
  where not it.is_blank() and it.char_count() <= 100, "Enter a name of up to 100 characters."

// Someone with no `email` has no account.
pub data Profile { name: UserName, email: Text? }

pub type State {
  pub video: Video = Video {},
  // By the person's id, which is their account's if they have one. Each row is that person's own.
  pub profiles: store.Table<Text, Private<Profile>> = store.Table(),
  // By the person's id, and how many they had made before. Their latest is the one in force.
  pub decisions: store.Table<(Text, Int), Private<Decision>> = store.Table(),
  pub takes: store.Table<Text, Take, store.InMemory, TakeIndexes> = store.Table(),
  pub appearances: store.Table<Text, Appearance, store.InMemory, AppearanceIndexes> = store.Table(),
  pub pieces: store.Table<Text, Piece, store.InMemory, PieceIndexes> = store.Table(),
  pub last_import: Import? = none,
  // The cut as it was just before that import. Nothing protects these pieces' takes.
  pub replaced_pieces: store.Table<Text, Piece> = store.Table(),
  // By the person's id, and how many removals of anyone's had been saved before.
  pub removals: store.Table<(Text, Int), Private<Removal>> = store.Table(),
}

pub State is store.Tables

pub const database = saved_state.Database<State>.new()

// Users sign in with an email address that they've shown is theirs. Their session is in a cookie.
pub const store_options: saved_state.Options = saved_state.Options {
  members: members.Options {
    token_transport: :cookie,
    names: :confirmed_emails,
    // So that an admin who leaves can be removed by another. Any admin can then demote or disable
    // the rest.
    top_role: Role.admin.rank(),
  },
}

pub State is saved_state.Stored {
  keeps_members = true
  keeps_jobs = true
  staff_role = Role.editor.rank()  // The lowest rank for an export that takes `Staff`.

  // Any change to the cut that isn't an import or an undo is one by hand, whichever mutation made
  // it. An edit that leaves every piece as it was doesn't count.
  fn add_to_change(before: State, edit after: State, edit _tx: saved_state.Tx) {
    claim if after.undoable_import() is some(still) and before.last_import == still {
      changes.keeps_the_cut(before, after)
    }

    last = after.undoable_import() else return
    if before.last_import == last and not changes.keeps_the_cut(before, after) {
      after.last_import = Import { ..last, status: :edited }
    }
  }

  // This runs after every change, whichever mutation, job or sign-up made it. If a rule is broken,
  // nothing is saved. state.tests breaks each one on purpose.
  fn rules(before: State, after: State, edit tx: saved_state.Tx) {
    check_names(before, after, edit tx)
    check_answers(before, after, edit tx)
    check_editors_work(before, after, edit tx)

    // These are only proved, and never run. Only a test can skip the proof.
    if not tx.skips_proof {
      proved require traces_every_loss(before, after)
      proved require if changes.is_import(before, after) { remembers_the_cut(before, after) }
    }
  }

  // These are true of all the rows, at all times.
  fn invariants(before: State, after: State, edit checks: saved_state.Checks) {
    State { profiles, takes, appearances, pieces, .. } = after

    appearances_fit = appearances.all_new_values(
      before.appearances,
      row => (row.take_id, row.frames),
      ((take_id, frames)) => after.was_filmed(take_id, frames),
    )
    pieces_fit = pieces.all_new_values(
      before.pieces,
      row => (row.take_id, row.frames),
      ((take_id, frames)) => after.was_filmed(take_id else return true, frames),
    )
    dissolves_fit = pieces.all_new_values(
      before.pieces,
      row => row.outgoing,
      outgoing => {
        if outgoing is some(shot) { after.was_filmed(shot.take_id, shot.frames) } else { true }
      },
    )

    kept_new_rows = checks.keeps_rule(
      "only frames that were filmed are used",
      appearances_fit and pieces_fit and dissolves_fit,
    )
    proved require kept_new_rows

    old_rows_fit = takes.all_changes(before.takes, (id, old_take, new_take) => {
      filmed = new_take else return not after.is_in_use(id)
      old_take is none or after.frames_in_use(id).all(frames => frames.is_within(filmed.frames))
    })

    kept_old_rows = checks.keeps_rule("a take keeps the frames that are in use", old_rows_fit)
    proved require kept_old_rows

    people_exist =
      appearances.all_new_values(before.appearances, row => row.person_id, id => profiles.has(id))
    people_stay = profiles.all_changes(before.profiles, (id, _, _) => {
      profiles.has(id) or not after.is_logged(id)
    })

    kept_people =
      checks.keeps_rule("everyone who is logged is in the cast", people_exist and people_stay)
    proved require kept_people
  }
}

fn check_names(before: State, after: State, edit tx: saved_state.Tx) {
  may_set_names = is_by_editor(tx) or changes.only_sets_name_of(before, after, tx.user_id)
  tx.guard_rule("only an editor can set someone else's name", may_set_names)

  kept_names = tx.keeps_rule("nobody in the cast is renamed", changes.renames_nobody(before, after))
  proved require kept_names
}

fn check_answers(before: State, after: State, edit tx: saved_state.Tx) {
  are_their_own = changes.only_answers_for(before, after, tx.user_id)
  kept_own_answers = tx.keeps_rule("only a performer changes their permission", are_their_own)
  proved require kept_own_answers

  is_history_fixed = changes.keeps_old_answers(before, after)
  kept_history = tx.keeps_rule("an answer is never altered or erased", is_history_fixed)
  proved require kept_history

  follow_on = changes.answers_follow_on(before, after)
  kept_sequence = tx.keeps_rule("an answer follows the last, and is for one use", follow_on)
  proved require kept_sequence

  are_in_limit = changes.keeps_to_answer_limit(before, after)
  kept_limit = tx.keeps_rule("past the limit on answers, only a new no is saved", are_in_limit)
  proved require kept_limit
}

fn check_editors_work(before: State, after: State, edit tx: saved_state.Tx) {
  is_allowed = is_by_editor(tx) or changes.keeps_editors_work(before, after)
  kept_work = tx.keeps_rule("only an editor changes anything but names and answers", is_allowed)
  proved require kept_work

  is_undo_safe = changes.leaves_undo_safe(before, after)
  kept_undo = tx.keeps_rule("an import can only be undone while nothing has changed", is_undo_safe)
  proved require kept_undo

  are_removals_fixed = changes.keeps_old_removals(before, after)
  kept_removals = tx.keeps_rule("a removal is never altered or erased", are_removals_fixed)
  proved require kept_removals
}

fn is_by_editor(tx: saved_state.Tx) -> Bool { tx.role >= Role.editor.rank() }

// The person's decision that's in force, and its number.
pub fn State.latest_decision(self, person_id: Text) -> (Int, Private<Decision>)? {
  claim match result {
    some((number, stored)) => is_latest(self, person_id, number)
      and identical(@decisions.row((person_id, number)), some(stored))
    none => every number: Int { @decisions.row((person_id, number)) is none }
  }

  latest = @decisions.all().under(person_id).reversed().limit(1).to_list()
  (key, stored) = try latest.first()
  (key.1, stored)
}

pub fn State.decisions_of(self, person_id: Text) -> List<((Text, Int), Private<Decision>)> {
  claim are_decisions_of(self, person_id, result)

  @decisions.all().under(person_id).reversed().to_list()
}

pub fn State.appearances_of(self, person_id: Text) -> List<(Text, Appearance)> {
  claim are_appearances_of(self, person_id, result)

  @appearances.all_with_key(it => it.person_id, person_id).to_list()
}

pub fn State.removals_of(self, person_id: Text) -> List<((Text, Int), Private<Removal>)> {
  claim are_removals_of(self, person_id, result)

  @removals.all().under(person_id).reversed().to_list()
}

fn State.was_filmed(self, take_id: Str, frames: Span) -> Bool {
  @takes.get(take_id) is some(filmed) and frames.is_within(filmed.frames)
}

// The parts of a take that other rows refer to.
pub fn State.frames_in_use(self, take_id: Str) -> List<Span> {
  @appearances.all_with_key(it => it.take_id, take_id).values().map(row => row.frames)
    + @pieces
      .all_with_key(it => it.take_id, take_id)
      .values()
      .flat_map(row => row.frames_from(take_id))
}

pub fn State.is_in_use(self, take_id: Str) -> Bool {
  @appearances.count_by(it => it.take_id, take_id) > 0 or @is_in_cut(take_id)
}

pub fn State.is_in_cut(self, take_id: Str) -> Bool {
  @pieces.count_by(it => it.take_id, take_id) > 0
}

pub fn State.undoable_import(self) -> Import? {
  last = try @last_import
  if last.status is :undoable { last } else { none }
}

pub fn State.is_logged(self, person_id: Str) -> Bool {
  @appearances.count_by(it => it.person_id, person_id) > 0
}
