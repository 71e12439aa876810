// Everyone who can be logged in a take. That's each person with an account, and also those who were
// caught on film and haven't been traced, whose frames can't be cleared.
import calls
import unicode
import server/backend { Staff, Tx }
import server/private_rows { Private }
import ../share/permission { Permission }
import ./access
import ./state { Profile, State, UserName }

// `name` tells them apart from everyone else. Someone with no `email` has no account.
pub data CastMember { key id: Text, name: Text, email: Text?, permission: Permission }

// Gives everyone, by name.
export query list(editor: Staff, db: State) -> List<CastMember> {
  profiles = access.profiles(db, editor)
  var namesakes = Map<Text, Int>()
  for _, profile in profiles {
    namesakes.get_or_insert(unicode.name_key(profile.name), 0) += 1
  }

  var everyone = List<CastMember>()
  for id, profile in profiles {
    is_unique = namesakes.get(unicode.name_key(profile.name)) == 1
    suffix = if is_unique { "" } else { " ({profile.email else "no account"})" }
    everyone.push(CastMember {
      id,
      name: "{profile.name}{suffix}",
      email: profile.email,
      permission: access.permission_of(db, editor, id),
    })
  }

  everyone.sorted_by(member => unicode.name_key(member.name))
}

// Adds someone who has no account, and returns their id.
export mutation add_untraced(editor: Staff, edit db: State, edit tx: Tx, name: UserName) -> Text {
  key = unicode.name_key(name)
  if access.profiles(db, editor).any((_, other) => unicode.name_key(other.name) == key) {
    fail calls.invalid("Someone in the cast already goes by that name.", field: "name")
  }

  id = tx.new_id()
  db.profiles.insert(id, Private(id, Profile { name, email: none }))
  id
}
