// What the rules in state.stet ask about a change, which has turned `before` into `after`. Each of
// these reads only the rows that changed.
import server/private_rows { Private }
import ../share/permission { Permission, Use }
import ./decisions { Decision, most_answers }
import ./state { Profile, State }

// ## Names

pub fn only_sets_name_of(before: State, after: State, user_id: Str) -> Bool {
  after.profiles.all_changes(before.profiles, (id, _, _) => id == user_id)
}

// Appearances and answers go by id, so a new name would hand one person's frames to another.
pub fn renames_nobody(before: State, after: State) -> Bool {
  after.profiles.all_changes(before.profiles, (_, old_row, new_row) => {
    if old_row is some(was) and new_row is some(now) { has_same_name(was, now) } else { true }
  })
}

fn has_same_name(was: Private<Profile>, now: Private<Profile>) -> Bool {
  was.read(private_rows.read_as(was.owner))?.name == now.read(private_rows.read_as(now.owner))?.name
}

// ## Answers

pub fn only_answers_for(before: State, after: State, user_id: Str) -> Bool {
  after.decisions.all_changes(before.decisions, ((id, _), _, decision) => {
    id == user_id and decision?.owner == user_id
  })
}

pub fn keeps_old_answers(before: State, after: State) -> Bool {
  after.decisions.all_old_rows(before.decisions, _ => false)
}

pub fn answers_follow_on(before: State, after: State) -> Bool {
  after.decisions.all_changes(before.decisions, ((id, number), old_row, new_row) => {
    if old_row is not none { return true }
    previous = if number.checked_sub(1) is some(last) {
      after.decisions.get((id, last))
    } else {
      none
    }

    (number == 0 or previous is not none)
      and new_row is some(next)
      and answers_one_use(previous, next)
  })
}

// Whether `next` says yes or no to its own use, and leaves the others as they were. If it didn't,
// a use could be allowed with no yes to show for it in the history.
fn answers_one_use(previous: Private<Decision>?, next: Private<Decision>) -> Bool {
  var was = Permission {}
  if previous is some(stored) {
    was = stored.read(private_rows.read_as(next.owner))?.permission else return false
  }

  decision = next.read(private_rows.read_as(next.owner)) else return false
  Use.all.all(use => {
    answer = decision.permission.answer(use)
    if use == decision.use { answer != :unanswered } else { answer == was.answer(use) }
  })
}

pub fn keeps_to_answer_limit(before: State, after: State) -> Bool {
  after.decisions.all_changes(before.decisions, ((id, number), old_row, new_row) => {
    if old_row is not none or number < most_answers { return true }
    after.decisions.get((id, number - 1)) is some(previous)
      and new_row is some(next)
      and is_new_no(previous, next)
  })
}

fn is_new_no(previous: Private<Decision>, next: Private<Decision>) -> Bool {
  was = previous.read(private_rows.read_as(next.owner)) else return false
  now = next.read(private_rows.read_as(next.owner)) else return false
  now.permission.answer(now.use) is :refused and was.permission.answer(now.use) is not :refused
}

// ## What editors keep

// Whether all but the names and the answers is as it was.
pub fn keeps_editors_work(before: State, after: State) -> Bool {
  // A new table won't compile until it's listed here.
  State {
    video,
    profiles: _,
    decisions: _,
    takes,
    appearances,
    pieces: _,
    last_import: _,
    replaced_pieces: _,
    removals,
  } = after

  video == before.video
    and takes.all_changes(before.takes, (_, _, _) => false)
    and appearances.all_changes(before.appearances, (_, _, _) => false)
    and keeps_the_cut(before, after)
    and keeps_the_undo(before, after)
    and removals.all_changes(before.removals, (_, _, _) => false)
}

pub fn keeps_the_cut(before: State, after: State) -> Bool {
  after.pieces.all_changes(before.pieces, (_, _, _) => false)
}

pub fn keeps_old_removals(before: State, after: State) -> Bool {
  after.removals.all_old_rows(before.removals, _ => false)
}

// ## Undoing

pub fn is_import(before: State, after: State) -> Bool {
  import_number(after) > import_number(before)
}

// An editor confirms an undo by the import's number, so no number is used twice.
pub fn leaves_undo_safe(before: State, after: State) -> Bool {
  if import_number(after) != import_number(before) { return is_import(before, after) }

  after.undoable_import() is none
    or (keeps_the_cut(before, after) and keeps_the_undo(before, after))
}

fn import_number(db: State) -> Int { db.last_import?.number else 0 }

fn keeps_the_undo(before: State, after: State) -> Bool {
  after.last_import == before.last_import
    and after.replaced_pieces.all_changes(before.replaced_pieces, (_, _, _) => false)
}
