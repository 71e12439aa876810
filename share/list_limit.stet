// How large an edit list may be. That leaves 500 bytes for each of the format's 999 events.
pub const most_list_bytes = 500_000

pub const too_large = "An edit list can be up to 500 kB."

pub type ListText = Text where it.size <= most_list_bytes
