// A pool as it was saved before drives could be away.

import codec

import drivepool { DriveId, Pool }
import drivepool/drives { Drives }
import drivepool/rack { Bays, Rack }

import ./helpers { drive_of, smallest_chunk }

with Drives, Bays = Rack.new()

// Each row is a drive, a position on it, and the bytes there. All the others are zeros.
const saved_bytes: List<(u32, Size, Text)> = [
  (0, 0, "7e9532116f8e79604500000083aa7930add9f9873604c60d64270532f46162cb5ee8011fc468c894"),
  (0, 40, "d9cf594a0019001082257fc09082e437d9f9000182e437d9f90000401f276eaa36715e55ccc0d77e"),
  (0, 4096, "3717f9b6731cda864500000083aa7930add9f9873604c60d64270532f46162cb5ee8011fc468c894"),
  (0, 4136, "d9cf594a0019001082257fc09082e437d9f9000182e437d9f90000401f276eaa36715e55ccc0ae57"),
  (0, 10240, "1a4e2b54f45cccb43c00000082aa445ed1583465c24d190009c24d190109c24d190209c396bc00c0"),
  (0, 10280, "ff9ec10d3682257fc09082e437d9f9000182e437d9f90000c2801100c00d36e024feb1995e242fa1"),
  (0, 10320, "1600000082aa445ed14f61c49d3901004567616d6573c0c8a3e0aa80790282199a1c3e00000082aa"),
  (0, 10360, "445ed1583662c396bc01c0777ec10d3682257fc09082e437d9f9010082e437d9f90002c4298b0200"),
  (0, 10400, "4473617665c1b393a1037dbd02c7fcfa010008e084e0fd9aa84fb4093200000082aa445ed1582a62"),
  (0, 10440, "c396bc02c0777ec1c8a382e437d9f90101c4298b030144646f6f6dc1b393a1037dbd02c7fcfa0200"),
  (0, 10480, "04e098d719113c7edce21700000082aa445ed15061c2ed7d02a1037dbd02c7fcfa01080be0"),
  (0, 12288, "6120636173746c6520616e642061206d6f6174"),
  (1, 0, "03147e383b132ffb4500000083aa7930add9f9873604c60d64270532f46162cb5ee8011fc468c894"),
  (1, 40, "d9cf594a0019001082257fc09082e437d9f9000182e437d9f90000401f276eaa36715e55ccc0d77e"),
  (1, 80, "01"),
  (1, 4096, "0c85e9e9c76c78df4500000083aa7930add9f9873604c60d64270532f46162cb5ee8011fc468c894"),
  (1, 4136, "d9cf594a0019001082257fc09082e437d9f9000182e437d9f90000401f276eaa36715e55ccc0ae57"),
  (1, 4176, "01"),
  (1, 10240, "1a4e2b54f45cccb43c00000082aa445ed1583465c24d190009c24d190109c24d190209c396bc00c0"),
  (1, 10280, "ff9ec10d3682257fc09082e437d9f9000182e437d9f90000c2801100c00d36e024feb1995e242fa1"),
  (1, 10320, "1600000082aa445ed14f61c49d3901004567616d6573c0c8a3e0aa80790282199a1c3e00000082aa"),
  (1, 10360, "445ed1583662c396bc01c0777ec10d3682257fc09082e437d9f9010082e437d9f90002c4298b0200"),
  (1, 10400, "4473617665c1b393a1037dbd02c7fcfa010008e084e0fd9aa84fb4093200000082aa445ed1582a62"),
  (1, 10440, "c396bc02c0777ec1c8a382e437d9f90101c4298b030144646f6f6dc1b393a1037dbd02c7fcfa0200"),
  (1, 10480, "04e098d719113c7edce21700000082aa445ed15061c2ed7d02a1037dbd02c7fcfa01080be0"),
  (1, 12288, "646f6f6d"),
  (2, 0, "43704411bd4a57b34500000083aa7930add9f9873604c60d64270532f46162cb5ee8011fc468c894"),
  (2, 40, "d9cf594a0019001082257fc09082e437d9f9000182e437d9f90000401f276eaa36715e55ccc0d77e"),
  (2, 80, "02"),
  (2, 4096, "292392ac66107b604500000083aa7930add9f9873604c60d64270532f46162cb5ee8011fc468c894"),
  (2, 4136, "d9cf594a0019001082257fc09082e437d9f9000182e437d9f90000401f276eaa36715e55ccc0ae57"),
  (2, 4176, "02"),
  (2, 8192, "6120636173746c6520616e642061206d6f6174"),
]

fn plug_in_the_old_drives() {
  for _ in 0..3 { _ = drive_of(9, smallest_chunk) }
  for (drive, at, hex) in saved_bytes {
    expect Drives.write(DriveId(drive), at, codec.from_hex(hex) else panic("it's hex"))
  }
}

test "an old pool opens" {
  plug_in_the_old_drives()
  pool = Pool.open(Bays.all())
  expect pool.read("/save") == copy "a castle and a moat".bytes
  expect pool.read("/games/doom") == copy "doom".bytes
}

test "an old pool can carry on" {
  plug_in_the_old_drives()
  Bays.unplug(DriveId(each(0, 1, 2)))
  var pool = Pool.open(Bays.all())
  _ = pool.carry_on()
  pool.append("/save", "!")
  expect Pool.open(Bays.all()).read("/save") == copy "a castle and a moat!".bytes
}
