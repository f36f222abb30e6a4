// Wraps bytes with their size and a checksum, so that a torn or leftover record is never believed.

import xxh

// The checksum takes 8 bytes, and the size 4.
pub const header_size = 12

// The record only opens with the same key.
pub fn wrap(payload: [u8], key: u64) -> List<u8> {
  var record = List<u8>()
  record.put_le64(xxh.xxh64(payload, key))
  record.put_le32(u32(payload.size))
  record.extend(payload)
  record
}

// The size of the whole record, going by its header.
pub fn record_size(header: [u8; header_size]) -> Size { header_size + Int(header.load_le32(8)) }

// The payload of the record that `record` begins with, if that's intact.
pub fn open(record: [u8], key: u64) -> [u8]? {
  payload = try record.slice(header_size, header_size + Int(try record.le32(8)))
  if record.le64(0) == xxh.xxh64(payload, key) { payload } else { none }
}
