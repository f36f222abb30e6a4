// A file system that spreads one or two copies of each file across drives of any sizes.
//
// Each call that changes a pool is saved when it returns, and a power cut leaves all of it or none.
// While a drive is missing, calls that would store something fail with `:drive_missing`, unless
// `carry_on` has marked it as away.

pub module

part balance, files

import ./catalog { Change }
import ./drives
import ./health
import ./holes { Extent }
import ./label
import ./layout
import ./packing { Savings }
import ./planner
import ./problem
import ./rescue
import ./room { Grant }
import ./store { Store }
import ./tree { NodeId, Spot, Tree }

pub type DriveId = drives.DriveId
pub type ChunkSize = layout.ChunkSize
pub type Copies = layout.Copies
pub type Problem = problem.Problem

pub const default_chunk_size = 64 << 20

// A Pool needs no closing. If another has the same drives open, every call of either fails with
// `:superseded` as soon as the other has saved a change.
pub unique type Pool { store: Store }
  // No call that could change a pool succeeds without having checked for that.
  claim every pub method {
    if succeeds { Store.check_not_superseded returned _ }
  }

pub data DriveUsage {
  drive: DriveId,
  // The bytes that chunks can take, and that they have taken.
  capacity: Size,
  claimed: Size,
  is_missing: Bool,
}

// Makes an empty pool of two or more blank drives. Its top folder keeps two copies.
pub fn Pool.format(members: [DriveId], chunk_size: ChunkSize = default_chunk_size) -> Pool
    fails Problem uses Random, drives.Drives {
  Pool { store: Store.format(members, chunk_size) }
}

// Opens the pool that's on these drives. Blank, retired and unplugged ones are passed over. Any
// that was away comes back.
pub fn Pool.open(offered: [DriveId]) -> Pool fails Problem uses Random, drives.Drives {
  Pool { store: Store.open(offered) }
}

// The size of the largest file that can be written now, in a folder with this choice. The two
// choices draw on the same drives, so using one lowers the other. It's at most 64 PiB.
pub fn Pool.room(self, copies: Copies) -> Size fails Problem uses drives.Drives {
  @store.check_not_superseded()
  if @store.can_store() { room.available(@store.catalog, copies) } else { 0 }
}

// The pool's drives, in the order that they joined.
pub fn Pool.usage(self) -> List<DriveUsage> fails Problem uses drives.Drives {
  chunk_size = @store.catalog.layout.chunk_size
  missing = @missing_drives()
  @store.catalog.layout.members.map((drive, member) => DriveUsage {
    drive,
    capacity: member.slots * chunk_size,
    claimed: (member.slots - member.free) * chunk_size,
    is_missing: missing.has(drive),
  })
}

pub fn Pool.missing_drives(self) -> List<DriveId> fails Problem uses drives.Drives {
  @store.check_not_superseded()
  @store.missing()
}

// The missing drives that `carry_on` has marked as away, in the order that they joined.
pub fn Pool.away_drives(self) -> List<DriveId> fails Problem uses drives.Drives {
  @store.check_not_superseded()
  @store.away()
}
