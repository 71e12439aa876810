// The names that editors know the cast by. Anyone can join under any name, and one who is mistaken
// for a performer ends up answering for their frames.
import unicode
import ./direction { without_direction }
import ./state { Profile }

// Gives each id a name that no other has. Namesakes get their address, or a number.
pub fn listed_names(profiles: Map<Text, Profile>) -> Map<Text, Text> {
  var namesakes = Map<Text, Int>()
  for _, profile in profiles { namesakes.get_or_insert(likeness(profile.name), 0) += 1 }

  var names = Map<Text, Text>(), untraced = Map<Text, Int>()
  for id, profile in profiles {
    (name, key) = (plain_name(profile), likeness(profile.name))
    names[id] = if namesakes.get(key) == 1 {
      name
    } else if profile.email is some(email) {
      "{name} ({email})"
    } else {
      edit count = untraced.get_or_insert(key, 0)
      count += 1
      if count == 1 { "{name} (no account)" } else { "{name} (no account, {count})" }
    }
  }

  names
}

// The name alone, which a namesake may share.
pub fn plain_name(profile: Profile) -> Text { without_direction(profile.name) }

// This leaves out all from the first bracket on, which could imitate what a namesake is given.
fn likeness(name: Str) -> Text {
  visible = unicode.split_where(name.cut('(').0, unicode.is_default_ignorable).join("")
  unicode.name_key(unicode.words(visible).join(" "))
}
