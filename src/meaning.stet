// What the saved rows mean, in the words that claims use. None of this is built, and it calls none
// of the code that it's there to check.
import server/private_rows
import ../share/permission { Answer, Use }
import ./decisions { Decision }
import ./state { State }

// ## Permission

// Where a person stands on a use, going by the latest of their decisions.
pub spec fn standing(db: State, person_id: Text, use: Use) -> Answer {
  if last_said(db, person_id, use, :allowed) { return :allowed }
  if last_said(db, person_id, use, :refused) { :refused } else { :unanswered }
}

spec fn last_said(db: State, person_id: Text, use: Use, answer: Answer) -> Bool {
  any number: Int {
    is_latest(db, person_id, number)
      and db.decisions.row((person_id, number)) is some(stored)
      and stored.read(private_rows.read_as(stored.owner)) is some(decision)
      and decision.permission.answer(use) == answer
  }
}

pub spec fn is_latest(db: State, person_id: Text, number: Int) -> Bool {
  db.decisions.row((person_id, number)) is not none and every later: Int {
    later <= number or db.decisions.row((person_id, later)) is none
  }
}
