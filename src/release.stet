// A performer's own release. Nothing here takes a person's id, so nobody can ask for another's.
import calls { Seen }
import server/backend { Tx, User }
import server/private_rows { Private }
import ../share/permission { Answer, PastAnswer, Use }
import ./access
import ./decisions { Decision, in_force }
import ./state { State }

// Where a performer stands on one use. `revision` goes up each time that they answer for it.
pub data Choice { key use: Use, answer: Answer, revision: Int }

// `history` has the newest decision first.
pub data Release { choices: List<Choice>, history: List<PastAnswer> }

fn Choice.new(history: [Decision], use: Use) -> Choice {
  Choice {
    use,
    answer: in_force(history).answer(use),
    revision: history.count(decision => decision.use == use),
  }
}

export query mine(user: User, db: State) -> Release {
  history = access.own_history(db, user)
  Release {
    choices: Use.all.map(use => Choice(history, use)),
    history: history.map(it => it.shown()),
  }
}

// A yes that was held up on the way, or comes from an old screen, mustn't undo a later no.
export mutation allow(user: User, edit db: State, edit tx: Tx, seen: Seen<Choice>) {
  use = seen.value.use
  seen.check_unchanged(Choice(access.own_history(db, user), use))
  record(edit db, tx, user, use, :allowed)
}

// A no is always taken, however old the screen that it comes from.
export mutation refuse(user: User, edit db: State, edit tx: Tx, use: Use) {
  record(edit db, tx, user, use, :refused)
}

fn record(edit db: State, tx: Tx, user: User, use: Use, answer: Answer) {
  history = access.own_history(db, user)
  decision = Decision { at: tx.now, use, permission: in_force(history).with_answer(use, answer) }

  db.decisions.insert((user.id, history.size), Private(user.id, decision))
}
