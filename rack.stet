// Simulated drives, which can be unplugged, die partway through a write, or lose power.
//
// A drive takes memory only for the pages that have held something other than zeros, so it can be
// terabytes in size.

pub module

import ./drives { DriveId, Drives }

const page_size = 1 << 14
const blank_page = [u8(0); page_size]

// What a person standing at the rack can do. A pool never uses this port.
pub port Bays {
  // Plugs in a new, blank drive of `size` bytes.
  add(size: Size) -> DriveId

  // Every drive that was ever added, whether or not it's plugged in.
  all() -> List<DriveId>

  // The drive keeps its contents, and answers nothing until it's plugged in again.
  unplug(drive: DriveId)
  plug_in(drive: DriveId)

  // Lets the rack take `writes` more writes, and unplugs the drive halfway through the next one.
  unplug_after(writes: Size, drive: DriveId)

  // The same, for all the drives at once.
  cut_power_after(writes: Size)

  // Plugs in every drive, and calls off a failure that hasn't struck yet.
  restore_power()

  // The total for all the drives so far.
  bytes_written() -> Int
}

// Provide it as `with Drives, Bays = Rack.new() { … }`.
pub type Rack { bays: List<Bay> = [], fault: Fault? = none, written: Int = 0 }

type Bay { size: Size, is_plugged_in: Bool = true, pages: Map<Int, List<u8>> = Map() }

// A failure that's still to come. With no drive, it strikes them all.
type Fault { writes_left: Size, drive: DriveId? }

pub fn Rack.new() -> Rack { Rack {} }

pub Rack is Bays {
  fn add(edit self, size: Size) -> DriveId {
    @bays.push(Bay { size })
    DriveId(u32(@bays.size - 1))
  }

  fn all(self) -> List<DriveId> { List.filled_by(@bays.size, n => DriveId(u32(n))) }

  fn unplug(edit self, drive: DriveId) { @bays[u32(drive)].is_plugged_in = false }

  fn plug_in(edit self, drive: DriveId) { @bays[u32(drive)].is_plugged_in = true }

  fn unplug_after(edit self, writes: Size, drive: DriveId) {
    @fault = Fault { writes_left: writes, drive }
  }

  fn cut_power_after(edit self, writes: Size) {
    @fault = Fault { writes_left: writes, drive: none }
  }

  fn restore_power(edit self) {
    @fault = none
    for edit bay in @bays { bay.is_plugged_in = true }
  }

  fn bytes_written(self) -> Int { @written }
}

pub Rack is Drives {
  fn size(self, drive: DriveId) -> Size? {
    bay = try @bays.get(u32(drive))
    if bay.is_plugged_in { bay.size } else { none }
  }

  fn read(self, drive: DriveId, at: Size, edit into: [u8]) -> Bool {
    if not @reaches(drive, at, into.size) { return false }
    @bays[u32(drive)].load(at, edit into)
    true
  }

  fn write(edit self, drive: DriveId, at: Size, bytes: [u8]) -> Bool {
    if not @reaches(drive, at, bytes.size) { return false }
    @count_write()
    edit bay = @bays[u32(drive)]
    stored = if bay.is_plugged_in { bytes } else { bytes[..bytes.size / 2] }
    bay.store(at, stored)
    @written += stored.size
    bay.is_plugged_in
  }
}

fn Rack.reaches(self, drive: DriveId, at: Size, size: Size) -> Bool {
  @bays.get(u32(drive)) is some(bay) and bay.is_plugged_in and at <= bay.size - size
}

fn Rack.count_write(edit self) {
  fault = @fault.take() else return
  if fault.writes_left > 0 {
    @fault = Fault { ..fault, writes_left: fault.writes_left - 1 }
  } else if fault.drive is some(drive) {
    @bays[u32(drive)].is_plugged_in = false
  } else {
    for edit bay in @bays { bay.is_plugged_in = false }
  }
}

fn Bay.load(self, at: Size, edit into: [u8]) {
  var done = 0
  while done < into.size {
    start = (at + done) % page_size
    size = min(page_size - start, into.size - done)
    if @pages.get((at + done) / page_size) is some(page) {
      into[done..done + size].copy_from(page[start..start + size])
    } else {
      into[done..done + size].fill(0)
    }

    done += size
  }
}

fn Bay.store(edit self, at: Size, bytes: [u8]) {
  var done = 0
  while done < bytes.size {
    number = (at + done) / page_size
    start = (at + done) % page_size
    piece = bytes[done..].first_items(page_size - start)
    if @pages.has(number) or piece != blank_page[..piece.size] {
      edit page = @pages.get_or_insert_by(number, () => List.filled(page_size, u8(0)))
      page[start..start + piece.size].copy_from(piece)
    }

    done += piece.size
  }
}
