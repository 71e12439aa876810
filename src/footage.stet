// The saved rows that say what was filmed.
import unicode
import server/store
import ../share/frames { possible_frames, Span }

pub type TakeName = Text
  where not unicode.trim(it).is_empty() and it.char_count() <= 80,
    "Name the take, in up to 80 characters."

pub data Take { name: TakeName, frames: Span } where frames.is_within(possible_frames)

pub data TakeIndexes { name: store.Index<Text> }

pub TakeIndexes is store.Indexes<Text, Take> {
  fn add_keys(edit self, _id: Text, row: Take) { @name.add_unique(unicode.name_key(row.name)) }
}
