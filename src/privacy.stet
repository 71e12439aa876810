// Proves that no query tells a performer anything about anyone else. Each function asks one query
// of two servers, which may differ in every other person's name, address, answers, appearances and
// removals, and in which editor made the performer's own removals.
// Nothing calls these. Add one for each new query that doesn't take `Staff`.
import server/backend { User }
import ./account
import ./meaning { saved_removal }
import ./release
import ./removals
import ./screen_time
import ./state { State }
import ./video

spec fn differ_only_in_others(a: State, b: State, id: Text) -> Bool {
  a.video == b.video
    and identical(a.takes, b.takes)
    and identical(a.pieces, b.pieces)
    and identical(a.profiles.row(id), b.profiles.row(id))
    and (every n: Int {
      identical(a.decisions.row((id, n)), b.decisions.row((id, n)))
    })
    and (every n: Int {
      (in_a, in_b) = (saved_removal(a, id, n), saved_removal(b, id, n))
      a.removals.has((id, n)) == b.removals.has((id, n))
        and in_a?.at == in_b?.at
        and in_a?.take_name == in_b?.take_name
        and in_a?.frames == in_b?.frames
    })
    and every key: Text {
      (in_a, in_b) = (a.appearances.row(key), b.appearances.row(key))
      if in_a?.person_id == id or in_b?.person_id == id { in_a == in_b }
    }
}

// A refusal could give something away too.
type Outcome<T, E> = replied(T) | refused(E)

fn outcome<T, E>(ask: fn() -> T fails E) -> Outcome<T, E> {
  :replied(ask() catch refusal { return :refused(refusal) })
}

pub fn account_hides_others(a: State, b: State, user: User) -> ProofOnly<Bool> fails nothing {
  proved require differ_only_in_others(a, b, user.id)
  claim result

  (from_a, from_b) = (outcome(() => account.me(user, a)), outcome(() => account.me(user, b)))
  proof_only(identical(from_a, from_b))
}

pub fn video_hides_others(a: State, b: State, user: User) -> ProofOnly<Bool> fails nothing {
  proved require differ_only_in_others(a, b, user.id)
  claim result

  (from_a, from_b) = (outcome(() => video.details(user, a)), outcome(() => video.details(user, b)))
  proof_only(identical(from_a, from_b))
}

pub fn release_hides_others(a: State, b: State, user: User) -> ProofOnly<Bool> fails nothing {
  proved require differ_only_in_others(a, b, user.id)
  claim result

  (in_a, in_b) = (a.decisions_of(user.id), b.decisions_of(user.id))
  proof same_members_sorted(in_a, in_b, (newer, older) => newer.0.1 > older.0.1)

  (from_a, from_b) = (outcome(() => release.mine(user, a)), outcome(() => release.mine(user, b)))
  proof_only(identical(from_a, from_b))
}

pub fn screen_time_hides_others(a: State, b: State, user: User) -> ProofOnly<Bool> fails nothing {
  proved require differ_only_in_others(a, b, user.id)
  claim result

  (in_a, in_b) = (a.appearances_of(user.id), b.appearances_of(user.id))
  proof same_members_sorted(in_a, in_b, (first, second) => first.0 < second.0)

  from_a = outcome(() => screen_time.mine(user, a))
  from_b = outcome(() => screen_time.mine(user, b))
  proof_only(identical(from_a, from_b))
}

pub fn removals_hide_others(a: State, b: State, user: User) -> ProofOnly<Bool> fails nothing {
  proved require differ_only_in_others(a, b, user.id)
  claim result

  (in_a, in_b) = (a.removals_of(user.id), b.removals_of(user.id))
  proof same_members_sorted(
    in_a.map(row => row.0.1),
    in_b.map(row => row.0.1),
    (newer, older) => newer > older,
  )

  prove in_a.size == in_b.size and every i in 0..in_a.size { in_a[i].0 == in_b[i].0 }

  (from_a, from_b) = (outcome(() => removals.mine(user, a)), outcome(() => removals.mine(user, b)))
  proof_only(identical(from_a, from_b))
}
