// Decides which drives may be used. It remembers those that have let the pool down, and knows the
// others by their labels, so every label is written here.

import ./drives { DriveId, Drives }
import ./label { Head, Label, Round }
import ./layout { Layout }
import ./mark { Mark }
import ./member { Identity }

// A drive's intact labels, as they were found or last written. They're unread if opening found
// none, because the drive didn't answer or was blank.
type KnownLabels = unread | marked(List<Mark>)

pub type Health {
  // A drive that has missed one write is out of date, so it's left alone even if it answers again.
  failed: Set<DriveId> = Set(),
  // How many times a drive has failed.
  pub readonly failures: Size = 0,
  // These were found to be free, and are written to without a check until they have a label.
  newcomers: Set<DriveId> = Set(),
  // Any other drive has to show one of these labels before each use.
  known: Map<DriveId, KnownLabels> = Map(),
}

pub fn Health.new() -> Health { Health {} }

// Takes note of a member's labels, as the pool is opened.
pub fn Health.get_to_know(edit self, drive: DriveId) {
  found = label.read_marks(drive)
  @known[drive] = if found is some(marks) and not marks.is_empty() {
    :marked(marks)
  } else {
    :unread
  }

  if found is none { @note_failure(drive) }
}

// This is for a drive that's to be formatted, join or be refilled, and has just been found to be
// free. Whatever was known of it is forgotten.
pub fn Health.admit(edit self, drive: DriveId) {
  _ = @failed.swap_remove(drive)
  _ = @known.swap_remove(drive)
  @newcomers.add(drive)
}

pub fn Health.note_failure(edit self, drive: DriveId) {
  if @failed.add(drive) { @failures += 1 }
}

pub fn Health.has_failed(self, drive: DriveId) -> Bool { @failed.has(drive) }

// Whether the drive still has a label as this pool left it. If not, it's been wiped, and may be
// someone else's by now. It's none if the drive doesn't answer.
pub fn Health.is_ours(self, drive: DriveId) -> Bool? {
  some(:marked(marks)) = @known.get(drive) else return false
  var answer = some(false)
  for mark in marks {
    match mark.is_on(drive) {
      some(true) => return true
      some(false) => {}
      none => answer = none
    }
  }

  answer
}

// Missing a few reads isn't enough, or a repair would give up on a good drive.
pub fn Health.is_missing(self, drive: DriveId) -> Bool {
  @has_failed(drive) or Drives.size(drive) is none or @is_ours(drive) == false
}

pub fn Health.missing(self, layout: Layout) -> List<DriveId> {
  layout.members.keys().filter(drive => @is_missing(drive))
}

pub fn Health.count_missing_not_away(self, layout: Layout) -> Size {
  layout.members.count((drive, member) => member.standing != :away and @is_missing(drive))
}

pub fn Health.read(self, drive: DriveId, at: Size, edit into: [u8]) -> Bool {
  not @has_failed(drive) and @is_ours(drive) == true and Drives.read(drive, at, edit into)
}

pub fn Health.write(edit self, drive: DriveId, at: Size, bytes: [u8]) -> Bool {
  is_usable = not @has_failed(drive) and (@is_ours(drive) == true or @newcomers.has(drive))
  if is_usable and Drives.write(drive, at, bytes) { return true }
  @note_failure(drive)
  false
}

pub fn Health.announce(edit self, head: Head, members: [Identity]) {
  for round in Round.all { @write_round(round, head, members) }
}

pub fn Health.write_round(edit self, round: Round, head: Head, members: [Identity]) {
  for member in reverse members {
    Identity { drive, badge } = member
    wanted = Label { drive, round, head: copy head, badge }
    existing = label.read_places(drive) else {
      @note_failure(drive)
      continue
    }

    // A drive that joins may have this label already, but it's only ours once the label is marked.
    if existing[Int(round)] == wanted and @has_mark(drive, round) { continue }

    // This write could tear the drive's only good label, so that first takes the other's place.
    if round == :proposed and existing is [some(only), none] { @write_label(only, :confirmed) }
    @write_label(wanted, round)
  }
}

fn Health.has_mark(self, drive: DriveId, place: Round) -> Bool {
  @known.get(drive) is some(:marked(marks)) and marks.any(mark => mark.at == place.start())
}

// The mark is taken from what was written, since the drive may be gone before it could be read
// back.
fn Health.write_label(edit self, written: Label, place: Round) {
  (drive, mark) = (written.drive, written.mark_in(place))
  if not @write(drive, mark.at, mark.bytes) { return }
  _ = @newcomers.swap_remove(drive)
  if edit @known.get(drive) is some(:marked(marks)) {
    marks.retain(other => other.at != mark.at)
    marks.push(mark)
  } else {
    @known[drive] = :marked([mark])
  }
}

// Whether another Store of this pool has written a label on a member. `head` is our own Store's,
// and `stamps` are those of all the heads that it has found or written.
pub fn Health.shows_takeover(self, layout: Layout, head: Head, stamps: Set<u64>) -> Bool {
  for drive, labels in @known {
    // Our Store outranks whatever is done with a drive that's away or written off.
    if layout.members.get(drive)?.standing != :active { continue }
    for found in labels.news_on(drive, head) {
      // On a drive that has failed, it may be a write of our own that was cut short.
      is_own = @has_failed(drive) and stamps.has(found.head.stamp)
      if found.head.pool == head.pool and not is_own { return true }
    }
  }

  false
}

// The labels that the drive has been given since.
fn KnownLabels.news_on(self, drive: DriveId, head: Head) -> List<Label> {
  match self {
    :marked(marks) => label.written_since(drive, marks)
    // Labels that opening couldn't read may be from before it, or be left from a power cut.
    :unread => (label.read_all(drive) else []).filter(found => {
      found.round == :confirmed and not head.outranks(found.head)
    })
  }
}
