// The shelf as it was when it was read, and which of its pieces the shelf page shows.
import system { FsError }
import time { Date }
import ./piece { Record }

pub const page_size = 8

// A position on the shelf page.
pub type Slot = Int where 0 <= it < page_size

pub data Entry {
  name: Text,
  record: Record,
  date: Date,         // of its last change, in local time
  is_on_table: Bool,  // The table's own version may be newer than the record.
}

// The entries are frozen, since the table's state is copied at each key.
pub type Listing {
  pub readonly entries: List<Frozen<Entry>> = [],
  pub readonly first_shown: Size = 0,
  pub readonly unreadable: Size = 0,

  // Why the shelf couldn't be listed at all.
  pub readonly problem: FsError? = none,
}
  claim @first_shown == 0 or @first_shown < @entries.size

pub fn Listing.empty() -> Listing { Listing {} }

pub fn Listing.failed(problem: FsError) -> Listing { Listing { problem } }

// The latest changed come first.
pub fn Listing.of(take entries: List<Frozen<Entry>>, unreadable: Size) -> Listing {
  entries.sort_by(entry => entry.record.version.changed)
  entries.reverse()
  Listing { entries, unreadable }
}

pub fn Listing.shown_count(self) -> Size { min(@entries.size - @first_shown, page_size) }

pub fn Listing.at(self, slot: Slot) -> Frozen<Entry>? { @entries.get(@first_shown + slot) }

pub fn Listing.has_older(self) -> Bool { @entries.size > page_size }

// After the oldest come the newest again.
pub fn Listing.show_older(edit self) {
  next = @first_shown + page_size
  @first_shown = if next < @entries.size { next } else { 0 }
}

// Says what's missing from the list, if anything is.
pub fn Listing.warning(self) -> Text? {
  if @problem is some(reason) { return "The shelf can't be read: {reason}." }
  if @unreadable > 0 { "{@unreadable.with_noun("piece", "pieces")} can't be read." } else { none }
}
