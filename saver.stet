// Keeps a catalog saved on the drives. It adds each batch of changes to the journal, or else writes
// a new snapshot, and it has the labels lead to the latest.

import bytes

import ./catalog { Catalog, Change }
import ./health { Health }
import ./journal { End, Tail }
import ./label { Head, random_id }
import ./layout { Layout, Pair }
import ./opening { Agreement, Opening }
import ./problem { Problem }

pub type Saver {
  pub readonly head: Head,
  stage: Stage,
  // These are of the heads that this Saver has found or written.
  pub readonly stamps: Set<u64>,
  // Whether it has raised the head, in a way that no drive that's away can have heard of.
  pub readonly has_raised: Bool = false,
}

// How far a Saver has got. It only ever appends to a snapshot of its own, since the copies of an
// earlier one may end differently. Until it has one, an older Store may go on with the journal that
// was opened, so the `End` of that is kept.
type Stage =
  | formatting
  | opened(End, Agreement)  // The drives have yet to agree on the head.
  | agreed(End)
  | appending(Appender)

type Appender {
  tail: Tail,
  // Where the journal's chunks are. Between snapshots, this only ever grows.
  chunks: List<Pair>,
  failures_at_snapshot: Size,
}

// Saves the first snapshot of a new pool, whose members have been found to be free.
pub fn Saver.format(catalog: Catalog, edit health: Health) -> Saver fails Problem {
  layout = catalog.layout
  (chunk_size, start) = (layout.chunk_size, journal_chunks(layout)[0])
  head = Head { pool: random_id(), chunk_size, epoch: 0, generation: 0, stamp: 0, start }

  // As in a join, each drive is labeled before it's a member. Nothing may be left of an earlier
  // try, which would be of no use if the new label were torn.
  if not layout.members.keys().all(label.erase) { fail :no_such_drive }
  for drive, _ in layout.members { health.admit(drive) }
  health.write_round(:proposed, head, layout.identities())
  if not health.missing(layout).is_empty() { fail :no_such_drive }

  var saver = Saver { head, stage: :formatting, stamps: Set.of([head.stamp]) }
  saver.write_snapshot(catalog, edit health)
  saver
}

pub fn Saver.opened(take opening: Opening) -> Saver {
  Opening { head, stamps, end, agreement } = take opening
  Saver { head, stage: :opened(end, agreement), stamps }
}

// Where the journal ended at opening, for as long as an older Store could still add to it.
pub fn Saver.opened_at(self) -> read End? {
  match @stage {
    :opened(end, _) | :agreed(end) => end
    :formatting | :appending(_) => none
  }
}

// Has the drives agree on the head that the pool was opened with, unless they do already.
pub fn Saver.finish_opening(edit self, edit health: Health) {
  :opened(end, agreement) = @stage else return
  @head = agreement.write(@head, edit health)
  @stage = :agreed(end)
}

// Saves a batch that has just been applied to the catalog.
pub fn Saver.save(edit self, batch: [Change], catalog: Catalog, edit health: Health) fails Problem {
  if edit @stage is :appending(appender) and appender.append(batch, catalog.layout, edit health) {
    return
  }

  @finish_opening(edit health)
  @write_snapshot(catalog, edit health)
}

// Returns false if it takes a snapshot to save the batch.
fn Appender.append(edit self, batch: [Change], layout: Layout, edit health: Health) -> Bool {
  if batch.any(change => needs_snapshot(change, layout)) { return false }
  if @chunks.size < layout.journal.size { @chunks = journal_chunks(layout) }

  // A drive that has failed since the snapshot has missed frames, so a new one has to mark its
  // copies as out of date.
  @tail.append(bytes.encode(batch), @chunks, edit health)
    and health.failures == @failures_at_snapshot
}

// Whether a change concerns the labels, or where the journal itself lies.
fn needs_snapshot(change: Change, layout: Layout) -> Bool {
  match change {
    :joined(_, _) | :joined_as(_, _, _) | :written_off(_) | :trimmed_journal(_) => true
    :moved(id, _, _) => layout.is_journal(id)
    else => false
  }
}

fn Saver.write_snapshot(edit self, catalog: Catalog, edit health: Health) fails Problem {
  layout = catalog.layout
  (snapshot, chunks) = (bytes.encode(catalog.snapshot()), journal_chunks(layout))

  // If a drive fails partway, its labels may be newer than its frames, so the work is done again.
  loop {
    check_journal(layout, edit health)
    failures_at_snapshot = health.failures
    head = Head { ..@head, generation: @head.generation + 1, stamp: random_id(), start: chunks[0] }

    var tail = Tail.new(head)
    if not tail.append(snapshot, chunks, edit health) { panic("the journal is kept large enough") }
    check_journal(layout, edit health)
    @stamps.add(head.stamp)
    health.write_round(:proposed, head, layout.identities())

    // A confirmed head rules out the older ones, so each of its pages needs a drive with its label.
    check_journal(layout, edit health)
    health.write_round(:confirmed, head, layout.identities())
    @head = head
    @stage = :appending(Appender { tail, chunks, failures_at_snapshot })
    if health.failures == failures_at_snapshot { return }
  }
}

// Announces a `raised` head for the same frames. A drive that drops out now may be used without the
// others, and write over its frames. So the head is confirmed only if each of its pages has a drive
// with its label.
pub fn Saver.raise(edit self, take raised: Head, layout: Layout, edit health: Health)
    fails Problem {
  @head = raised
  for round in label.Round.all {
    health.write_round(round, @head, layout.identities())
    check_journal(layout, edit health)
  }

  @has_raised = true
}

// Fails if any of the journal's chunks has lost both copies. Then those drives count as failed, so
// that nothing is ever saved after a gap.
pub fn check_journal(layout: Layout, edit health: Health) fails Problem {
  // A drive that's away has none of them.
  if health.count_missing_not_away(layout) < 2 { return }
  for pair in journal_chunks(layout) {
    if health.is_missing(pair.first.drive) and health.is_missing(pair.second.drive) {
      health.note_failure(pair.first.drive)
      health.note_failure(pair.second.drive)
      fail :too_many_missing
    }
  }
}

fn journal_chunks(layout: Layout) -> List<Pair> {
  layout.journal.map(id => {
    :two(pair) = layout.chunk(id).places else panic("the journal has two copies")
    pair
  })
}
