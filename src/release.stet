// A performer's own release. Nothing here takes a person's id, so nobody can ask for another's.
import calls { Seen }
import server/backend { Tx, User }
import server/private_rows { Private }
import ../share/permission { Answer, PastAnswer, Use }
import ./access
import ./decisions { Decision, most_answers }
import ./meaning { is_latest, standing }
import ./state { State }

// Where a performer stands on one use. `revision` goes up each time that they answer for it.
pub data Choice { key use: Use, answer: Answer, revision: Int }

// `history` has the newest decision first.
pub data Release { choices: List<Choice>, history: List<PastAnswer> }

fn Choice.new(db: State, user: User, use: Use) -> Choice {
  claim result.use == use and result.answer == standing(db, user.id, use)
  claim result.revision == times_answered(db.decisions_of(user.id), user.id, use)

  Choice {
    use,
    answer: access.own_permission(db, user).answer(use),
    revision: access.own_history(db, user).count(decision => decision.use == use),
  }
}

export query mine(user: User, db: State) -> Release {
  // A performer is shown the same answers that the timelines go by.
  claim succeeds and result.choices.map(choice => choice.use) == Use.all
  claim succeeds
    and every choice in result.choices { choice.answer == standing(db, user.id, choice.use) }
  claim succeeds and every choice in result.choices {
    choice.revision == times_answered(db.decisions_of(user.id), user.id, choice.use)
  }

  Release {
    choices: Use.all.map(use => Choice(db, user, use)),
    history: access.own_history(db, user).map(it => it.shown()),
  }
}

// A yes that was held up on the way, or comes from an old screen, mustn't undo a later no.
export mutation allow(user: User, edit db: State, edit tx: Tx, seen: Seen<Choice>) {
  claim succeeds
    == (seen.value == Choice(old db, user, seen.value.use)
      and not has_answered_a_thousand_times(old db, user.id))
  claim if succeeds {
    is_only_change(old db, db, user.id, seen.value.use, :allowed)
      and is_recorded(old db, db, user.id, seen.value.use)
  } else {
    identical(db, old db)
  }

  if next_number(db, user) >= most_answers {
    fail calls.invalid(
      "You've answered {most_answers.with_commas()} times, which is the limit. You can still say no."
    )
  }

  use = seen.value.use
  seen.check_unchanged(Choice(db, user, use))
  record(edit db, tx, user, use, :allowed)
}

// A no is always taken, however old the screen that it comes from.
export mutation refuse(user: User, edit db: State, edit tx: Tx, use: Use) {
  claim succeeds and is_only_change(old db, db, user.id, use, :refused)
  claim is_recorded(old db, db, user.id, use)
    or (has_answered_a_thousand_times(old db, user.id) and identical(db, old db))

  // Repeating a no makes any yes that's on its way stale, but past the limit that's refused anyway.
  is_repeated = access.own_permission(db, user).answer(use) is :refused
  if is_repeated and next_number(db, user) >= most_answers { return }

  record(edit db, tx, user, use, :refused)
}

fn next_number(db: State, user: User) -> Int {
  if db.latest_decision(user.id) is some((latest, _)) { latest + 1 } else { 0 }
}

fn record(edit db: State, tx: Tx, user: User, use: Use, answer: Answer) {
  claim is_only_change(old db, db, user.id, use, answer)
  claim is_recorded(old db, db, user.id, use)

  permission = access.own_permission(db, user).with_answer(use, answer)
  number = next_number(db, user)
  db.decisions.insert((user.id, number), Private(user.id, Decision { at: tx.now, use, permission }))

  prove is_latest(db, user.id, number)
  prove every asked: Use { standing(db, user.id, asked) == permission.answer(asked) }
  prove every id: Text, n: Int {
    id == user.id or is_latest(db, id, n) == is_latest(old db, id, n)
  }
}

// The harm that must never happen: a yes is held up, the performer says no, and the yes then
// arrives and counts. Nothing calls this, and it's proved for any saved rows.
pub fn a_no_outlasts_a_late_yes(user: User, edit db: State, edit tx: Tx, use: Use) {
  claim succeeds and standing(db, user.id, use) == :refused

  on_screen = mine(user, db).choices.first_where(it => it.use == use) else never
  earlier = db.decisions_of(user.id)
  is_under_limit = next_number(db, user) < most_answers
  refuse(user, edit db, edit tx, use)
  if is_under_limit {
    // The no is one more answer for that use, so the screen's revision is behind.
    (number, no) = db.latest_decision(user.id) else never
    later = db.decisions_of(user.id)
    prove db.decisions.differs_only_at((old db).decisions, (user.id, number))
    prove every row in earlier {
      identical(db.decisions.row(row.0), some(row.1)) and row.0.1 < number
    }

    proof same_members_sorted(
      later,
      [((user.id, number), no)] + earlier,
      (newer, older) => newer.0.1 > older.0.1,
    )
    prove times_answered(later, user.id, use) == on_screen.revision + 1
  }

  allow(user, edit db, edit tx, Seen.of(on_screen)) catch _ {}
}

// Whether the person has one more decision, which is their latest and is for this use.
spec fn is_recorded(before: State, after: State, person_id: Text, use: Use) -> Bool {
  any number: Int {
    is_latest(after, person_id, number)
      and before.decisions.row((person_id, number)) is none
      and after.decisions.differs_only_at(before.decisions, (person_id, number))
      and after.decisions.row((person_id, number)) is some(stored)
      and stored.read(private_rows.read_as(person_id))?.use == use
  }
}

spec fn times_answered(rows: [((Text, Int), Private<Decision>)], person_id: Text, use: Use) -> Int {
  rows.count(row => row.1.read(private_rows.read_as(person_id))?.use == use)
}

// A person's answers are numbered from 0.
spec fn has_answered_a_thousand_times(db: State, person_id: Text) -> Bool {
  any number: Int {
    number >= 999 and db.decisions.row((person_id, number)) is not none
  }
}

// Whether this answer is now in force, and every other one, of theirs or anyone's, is as it was.
spec fn is_only_change(
  before: State,
  after: State,
  person_id: Text,
  use: Use,
  answer: Answer,
) -> Bool {
  every id: Text, asked: Use {
    standing(after, id, asked)
      == if id == person_id and asked == use { answer } else { standing(before, id, asked) }
  }
}
