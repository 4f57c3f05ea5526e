// Wraps the bytes of a save so that damage shows. An envelope is, with numbers in little-endian:
//
//     4 bytes   "ARB1", which names this format
//     8 bytes   the size of the contents
//     8 bytes   the CRC-64 of the contents
//     the contents
//
// Servers have stored these, so a different layout needs a new name, and this one must still open.

import crc

const format_name = "ARB1"
const size_at = 4
const checksum_at = 12
const contents_at = 20

pub fn wrap(contents: [u8]) -> List<u8> {
  var wrapped = copy format_name.bytes
  wrapped.put_le64(u64(contents.size))
  wrapped.put_le64(crc.crc64(0, contents))
  wrapped.extend(contents)
  wrapped
}

// Returns the contents, or none if the envelope is damaged or in another format.
pub fn unwrap(wrapped: [u8]) -> [u8]? {
  claim (result is not none) == is_intact(wrapped)

  contents = try wrapped.slice(contents_at, wrapped.size)
  has_right_header = wrapped.starts_with(format_name)
    and wrapped.le64(size_at) == u64(contents.size)
    and wrapped.le64(checksum_at) == crc.crc64(0, contents)
  if has_right_header { contents } else { none }
}

pub spec fn is_intact(wrapped: [u8]) -> Bool {
  wrapped.size >= contents_at
    and wrapped[..size_at] == format_name.bytes
    and wrapped.load_le64(size_at) == wrapped.size - contents_at
    and wrapped.load_le64(checksum_at) == crc.crc64_of(0, wrapped[contents_at..])
}

pub proof fn shows_change(wrapped: [u8], at: Int, byte: u8) {
  require 0 <= at < wrapped.size, wrapped[at] != byte
  claim not is_intact(wrapped) or not is_intact(wrapped.with_item_at(at, byte))

  if at >= contents_at {
    crc.crc64_shows_change(0, wrapped[contents_at..], at - contents_at, byte)
  }
}
