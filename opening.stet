// Finds a pool on its drives, and makes them agree on the head that it was opened with. That has to
// come before the next snapshot, which is written over the pages that older labels lead to.

import bytes

import ./catalog { Catalog, Change }
import ./drives { DriveId }
import ./health { Health }
import ./journal { End, Patch }
import ./label { Head, Label }
import ./layout { ChunkSize, Layout }
import ./member { Identity }
import ./problem { Problem }

// Where a pool that has just been read is to go on from.
pub data Opening {
  head: Head,
  // These are of every head that a label was found for.
  stamps: Set<u64>,
  end: End,
  agreement: Agreement,
}

// Reads the latest catalog that the drives have, and writes nothing.
pub fn read_pool(offered: [DriveId]) -> (Catalog, Health, Opening) fails Problem {
  labels = label.in_force(offered.flat_map(drive => label.read_all(drive) else []))
  candidates = label.candidates(labels)
  best = candidates.first() else fail :no_pool
  if not best.accounts_for(labels) { fail :mixed_pools }
  for head in candidates {
    saved = journal.read_all(head, label.witnesses(labels, head)) else continue
    catalog = replay(saved.batches, head.chunk_size)
    health = examine_members(catalog.layout, labels)
    usable = catalog.layout.identities().filter(member => not health.is_missing(member.drive))
    agreement = Agreement.new(head, labels, usable) else fail :too_many_missing
    stamps = Set.of(labels.map(found => found.head.stamp))
    return (catalog, health, Opening { head, stamps, end: saved.end, agreement })
  }

  fail :too_many_missing
}

fn replay(batches: [List<u8>], chunk_size: ChunkSize) -> Catalog fails Problem {
  var catalog = Catalog.new(chunk_size)
  for encoded in batches {
    batch = bytes.try_decode<List<Change>>(encoded) else fail :damaged
    catalog.apply(batch) catch _ { fail :damaged }
  }

  catalog
}

// A member is only used if it was offered, has its own badge and isn't written off.
fn examine_members(layout: Layout, labels: [Label]) -> Health {
  present = Set.of(labels.map(found => found.identity()))
  var health = Health.new()
  for member in layout.identities() {
    health.get_to_know(member.drive)
    if not present.has(member) or layout.is_written_off(member.drive) {
      health.note_failure(member.drive)
    }
  }

  health
}

// What has to be written for the drives to agree on a head.
pub type Agreement {
  // The members that are to have the head's label, and the frames that they need first.
  members: List<Identity>,
  patches: List<Patch>,
  // This is false if a newer head was passed over because it couldn't be read.
  is_newest: Bool,
}

// `usable` are the members that can be written to. It's none if the frames can't be read after all.
fn Agreement.new(head: Head, labels: [Label], usable: [Identity]) -> Agreement? {
  witnesses = label.witnesses(labels, head)

  // A drive whose old frames are on the head's side is left for the next snapshot to bring up to
  // date. Patches would spoil those frames, which are all there is if the other drives are lost.
  members = usable.filter(member => {
    fallback = labels.last_where(found => found.drive == member.drive)
    witnesses.has(member.drive) or fallback?.head.side() != head.side()
  })

  behind = members.map(member => member.drive).filter(drive => not witnesses.has(drive))
  Agreement {
    members,
    patches: try journal.patches(head, witnesses, behind),
    is_newest: label.candidates(labels).first() == head,
  }
}

// Returns the head to go on from. It's renewed, since a missing drive may have a snapshot that
// a power cut interrupted, and that mustn't outrank what's saved from now on.
pub fn Agreement.write(self, head: Head, edit health: Health) -> Head {
  for patch in @patches { _ = health.write(patch.drive, patch.at, patch.record) }

  // Confirming it first means that a renewal is never more than two ahead of what every drive
  // knows. A head that had a successor has been confirmed already.
  if @is_newest { health.announce(head, @members) }
  health.announce(head.renewed(), @members)
  head.renewed()
}
