import calls { Edit, Seen }
import server/access_test { Customer }
import server/request_search
import server/scenarios { TestClient, anonymous }
import server/two_worlds
import ../share/frames { span }
import ./account { joined, signed_in }
import ./appearances { correct, first_appearance, log }
import ./cast { cast_member, identify_as, Untraced }
import ./cut { add_piece, piece_at }
import ./importing { import_list }
import ./main { play }
import ./people { invited }
import ./release { say_yes, seen_choice }
import ./shoots { sample_video }
import ./takes { add_take, delete_take, resize_take }

// This fails if a performer can see or change what's another's, or use what's only for editors. It
// finds each export by itself.
test "each route keeps users apart" with scenarios {
  set_time_limit(5m)
  access_test.run(play, set_up_users, [
    :shared("/_calls/account/join"),
    :shared("/_calls/reset/*"),
    :shared_reply("/_calls/video/details"),
    // Those who are in the cut share its length. The last test below covers the rest of this reply.
    :shared_reply("/_calls/screen_time/mine"),
  ])
}

// The test above can't replay these, since each works only once.
test "a performer can't split or remove a piece, or claim to be a passer-by" with scenarios {
  play(() => {
    (editor, ann, _) = sample_video()
    piece = Seen.of(piece_at(editor, 0))
    expect ann.send(Server.cut.split(piece, 121)) fails e and e.kind is :forbidden
    expect ann.send(Server.cut.remove(piece)) fails e and e.kind is :forbidden
    jogger = Seen.of(Untraced { id: editor.send(Server.cast.add_untraced("Jogger")), takes: [] })
    claiming = Server.cast.identify(jogger, cast_member(editor, "ann").id)
    expect ann.send(claiming) fails e and e.kind is :forbidden
  })
}

// This sends generated calls, and fails if one breaks a rule or panics where it should be refused.
test "no call gets a server error" (seed: request_search.Seed) with scenarios {
  set_time_limit(10m)
  request_search.run(play, seed, set_up_with_a_dissolve)
}

// These play a scene twice, changing only a secret, and fail if any route then sends an outsider
// something different.
test "only editors can tell what a performer's email address is" with scenarios {
  set_time_limit(5m)
  two_worlds.run(play, worlds => {
    (admin, (bo, _)) = (signed_in("admin"), invited("bo"))
    _ = worlds.secretly_either(
      owner: admin,
      outsiders: [bo, anonymous()],
      () => admin.post_call(Server.people.invite("Ann", "ann@example.com", :performer)),
      () => admin.post_call(Server.people.invite("Ann", "amy@example.com", :performer)),
    )
  })
}

test "a performer can't tell what another has answered" with scenarios {
  set_time_limit(5m)
  two_worlds.run(play, worlds => {
    (ann, bo) = (joined("ann"), joined("bo"))
    yes = Server.release.allow(seen_choice(ann, :online))
    _ = worlds.secretly_either(
      owner: ann,
      outsiders: [bo, anonymous()],
      () => ann.post_call(yes),
      () => ann.post_call(Server.release.refuse(:broadcast)),
    )
  })
}

test "a performer can't tell where another appears, even in the same piece" with scenarios {
  set_time_limit(5m)
  two_worlds.run(play, worlds => {
    (admin, _, bo) = (signed_in("admin"), joined("ann"), joined("bo"))
    (roof, ann_id) = (add_take(admin, "Roof", 1, 100), cast_member(admin, "ann").id)
    log(admin, roof, "bo", 1, 100)
    add_piece(admin, roof, 1, 50)
    _ = worlds.secretly_either(
      owner: admin,
      outsiders: [bo, anonymous()],
      () => admin.post_call(Server.appearances.add(roof, span(10, 20), [ann_id])),
      () => admin.post_call(Server.appearances.add(roof, span(60, 90), [ann_id])),
    )
  })
}

test "a performer can't tell which frames have left another's log" with scenarios {
  set_time_limit(5m)
  two_worlds.run(play, worlds => {
    (admin, _, bo) = (signed_in("admin"), joined("ann"), joined("bo"))
    roof = add_take(admin, "Roof", 1, 100)
    log(admin, roof, "ann", 1, 50)
    log(admin, roof, "bo", 2, 100)
    seen = first_appearance(admin, roof)
    _ = worlds.secretly_either(
      owner: admin,
      outsiders: [bo, anonymous()],
      () => admin.post_call(Server.appearances.update(seen.id, Edit.of(seen.frames, span(1, 9)))),
      () => admin.post_call(Server.appearances.update(seen.id, Edit.of(seen.frames, span(1, 60)))),
    )
  })
}

// List what a lower role may use after `except`, so that a route that's added later is refused too.
const only_for_admins = """
  /_calls/people/* except /_calls/people/list /_calls/people/invite /_calls/people/withdraw
  /_calls/people/set_disabled
  """

// This is called for each of two users, on one server. If the test can't make an export work, it
// prints a line to add here, and a release waits for that.
fn set_up_users(name: Str) -> Customer {
  (user, signed_out, admin) = (joined(name), joined("old-{name}"), signed_in("admin"))
  expect signed_out.post("/_calls/sign_out", "").status() == 204
  ((clerk, _), (leaver, leaver_id)) =
    (invited("clerk-{name}", :editor), invited("left-{name}", :editor))
  say_yes(user, :online)
  film_and_cut(admin, name)
  correct_a_take(admin, name)
  Customer {
    people: [user],
    staff: [copy admin, copy clerk],  // They may see every user's data.
    staff_only: [
      "/_calls/appearances/*", "/_calls/cast/*", "/_calls/cut/*", "/_calls/importing/*",
      "/_calls/overview/*", "/_calls/people/*", "/_calls/removals/list", "/_calls/takes/*",
      "/_calls/undoing/*", "/_calls/video/update",
    ],
    refused: [(signed_out, "/_calls/account/me"), (clerk, only_for_admins)],
    leavers: [(leaver, admin.new_call(Server.people.set_disabled(leaver_id, true)))],
  }
}

// An import replaces the other user's pieces too, so the test that keeps users apart has none.
fn set_up_with_a_dissolve(name: Str) -> Customer {
  customer = set_up_users(name)
  import_list(customer.staff[0], """
    1 AX V C   00:00:02:00 00:00:03:00 01:00:00:00 01:00:01:00
    * FROM CLIP NAME: Solo by {name}
    2 AX V C   00:00:00:00 00:00:01:00 01:00:01:00 01:00:02:00
    2 BL V D 5 00:00:00:00 00:00:01:00 01:00:02:00 01:00:03:00
    * FROM CLIP NAME: Solo by {name}
    """)
  customer
}

fn film_and_cut(editor: TestClient, name: Str) {
  solo = add_take(editor, "Solo by {name}", 1, 100)
  log(editor, solo, name, 1, 50)
  add_piece(editor, solo, 1, 20)
  add_piece(editor, solo, 41, 60)
  editor.send(Server.cut.move(piece_at(editor, 1).id, piece_at(editor, 0).id))
  first = piece_at(editor, 0)
  editor.send(Server.cut.split(Seen.of(first), first.frames.last))
  editor.send(Server.cut.remove(Seen.of(piece_at(editor, 1))))
}

fn correct_a_take(editor: TestClient, name: Str) {
  (take_id, alias) = (add_take(editor, "Outtake of {name}", 1, 100), "Maybe {name}")
  id = editor.send(Server.cast.add_untraced(alias))
  log(editor, take_id, alias, 1, 50)
  correct(editor, take_id, 1, 40)
  resize_take(editor, take_id, 1, 40)
  identify_as(editor, id, cast_member(editor, name).id)
  delete_take(editor, take_id)
}
