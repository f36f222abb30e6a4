// Makes the drives agree on the head that a pool was opened with. That has to come before the next
// snapshot, which is written over the pages that older labels lead to.

import ./drives { DriveId }
import ./health { Health }
import ./journal { Patch }
import ./label { Head, Label }

// The drives that are to have the head's label, and the frames that they need first.
pub type Opening { drives: List<DriveId>, patches: List<Patch> }

// `members` are those that can be written to. It's none if the frames can't be read after all.
pub fn Opening.new(head: Head, labels: [Label], members: [DriveId]) -> Opening? {
  witnesses = label.witnesses(labels, head)

  // A drive whose old frames are on the head's side is left for the next snapshot to bring up to
  // date. Patches would spoil those frames, which are all there is if the other drives are lost.
  drives = members.filter(drive => {
    own = label.candidates(labels.filter(found => found.drive == drive))
    witnesses.has(drive) or own.last()?.side() != head.side()
  })

  behind = drives.filter(drive => not witnesses.has(drive))
  Opening { drives, patches: try journal.patches(head, witnesses, behind) }
}

pub fn Opening.finish(self, head: Head, edit health: Health) {
  for patch in @patches { _ = health.write(patch.drive, patch.at, patch.record) }
  label.announce(head, @drives, edit health)
}
