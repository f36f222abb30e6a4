// Makes the drives agree on the head that a pool was opened with. That has to come before the next
// snapshot, which is written over the pages that older labels lead to.

import ./health { Health }
import ./journal { Patch }
import ./label { Head, Label }
import ./member { Identity }

pub type Opening {
  // The members that are to have the head's label, and the frames that they need first.
  members: List<Identity>,
  patches: List<Patch>,
  // This is false if a newer head was passed over because it couldn't be read.
  is_newest: Bool,
}

// `usable` are the members that can be written to. It's none if the frames can't be read after all.
pub fn Opening.new(head: Head, labels: [Label], usable: [Identity]) -> Opening? {
  witnesses = label.witnesses(labels, head)

  // A drive whose old frames are on the head's side is left for the next snapshot to bring up to
  // date. Patches would spoil those frames, which are all there is if the other drives are lost.
  members = usable.filter(member => {
    fallback = labels.last_where(found => found.drive == member.drive)
    witnesses.has(member.drive) or fallback?.head.side() != head.side()
  })

  behind = members.map(member => member.drive).filter(drive => not witnesses.has(drive))
  Opening {
    members,
    patches: try journal.patches(head, witnesses, behind),
    is_newest: label.candidates(labels).first() == head,
  }
}

// Returns the head to go on from. It's renewed, since a missing drive may have a snapshot that
// a power cut interrupted, and that mustn't outrank what's saved from now on.
pub fn Opening.finish(self, head: Head, edit health: Health) -> Head {
  for patch in @patches { _ = health.write(patch.drive, patch.at, patch.record) }

  // Confirming it first means that a renewal is never more than two ahead of what every drive
  // knows. A head that had a successor has been confirmed already.
  if @is_newest { health.announce(head, @members) }
  health.announce(head.renewed(), @members)
  head.renewed()
}
