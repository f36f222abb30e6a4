with Drives, Bays = Rack.new()

fn contents(drive: DriveId, at: Size, size: Size) -> List<u8>? {
  var bytes = List.filled(size, u8(9))
  if Drives.read(drive, at, edit bytes) { bytes } else { none }
}

type Writes = List<(u16, u16, u8)> where it.size <= 8

test "a drive behaves like a list of bytes" (writes: Writes) {
  drive = Bays.add(1 << 17)
  var model = List.filled(1 << 17, u8(0))
  for (at, size, byte) in writes {
    expect Drives.write(drive, at, List.filled(size, byte))
    model[at..Int(at) + size].fill(byte)
  }

  expect contents(drive, 0, 1 << 17) == model
}

test "a huge drive takes memory only for what isn't zeros, and has an end" {
  drive = Bays.add(1 << 44)
  expect Drives.write(drive, 0, List.filled(100_000, u8(0)))
  expect Drives.write(drive, (1 << 44) - 2, "hi")
  expect not Drives.write(drive, (1 << 44) - 1, "hi")
  expect Drives.bays[0].pages.size == 1
}

test "a drive that fails during a write keeps half of it, and the others go on" {
  (a, b) = (Bays.add(4), Bays.add(4))
  Bays.unplug_after(1, a)
  expect Drives.write(a, 0, "abcd") and not Drives.write(a, 0, "WXYZ")
  expect Drives.size(a) is none and contents(a, 0, 4) is none and Drives.size(b) == 4
  Bays.plug_in(a)
  expect contents(a, 0, 4) == copy "WXcd".bytes
}

test "a power cut stops every drive" {
  (a, b) = (Bays.add(4), Bays.add(4))
  Bays.cut_power_after(0)
  expect not Drives.write(a, 0, "abcd") and not Drives.write(b, 0, "abcd")
  Bays.restore_power()
  expect contents(b, 0, 4) == [0, 0, 0, 0]
}
