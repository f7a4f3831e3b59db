// A shelved pebble is one file, with its label first and then its rock and picture. Each of those
// two parts has its own checksum, so a pebble whose rock is damaged still has its age and its mark.
import bytes { Bytes }
import crc
import ../rules/globe { full_spot_count }
import ../rules/pebble { Pebble }
import ../show/portrait
import ./label { Label }

pub data Contents { pebble: Pebble, picture: List<u8> }
  where pebble.heights.size == full_spot_count and picture.size == 4 * portrait.size * portrait.size

Contents is Bytes

pub fn write(label: Label, contents: Contents) -> List<u8> {
  sealed(bytes.encode(label)) + sealed(bytes.encode(contents))
}

// Each of these two returns none if its part is damaged.
pub fn label_in(file: [u8]) -> Label? { bytes.try_decode<Label>(try unsealed(file)) }

pub fn contents_in(file: [u8]) -> Contents? {
  bytes.try_decode<Contents>(try unsealed(try after_first_part(file)))
}

// The rock's bytes are passed on as they are, damaged or not.
pub fn with_mark(file: [u8], is_favorite: Bool) -> List<u8>? {
  label = Label { ..(try label_in(file)), is_favorite }
  sealed(bytes.encode(label)) + (try after_first_part(file))
}

// What's read back is exactly what was written.
pub proof fn reads_back(label: Label, contents: Contents) {
  claim if write(label, contents) returns file {
    label_in(file) == label and identical(contents_in(file), some(contents))
  }
}

// A mark can't change the rock, or mend it.
pub proof fn mark_keeps_rock(file: [u8], is_favorite: Bool) {
  claim if with_mark(file, is_favorite) returns marked and marked is some(saved) {
    after_first_part(saved) == after_first_part(file)
      and label_in(file) is some(label)
      and label_in(saved) == Label { ..label, is_favorite }
  }
}

// A part begins with its size and its checksum.
const head_size = 8

fn sealed(body: [u8]) -> List<u8> {
  var part = List<u8>()
  part.put_be32(u32(body.size))
  part.put_be32(crc.crc32(0, body))
  part.extend(body)
  part
}

fn end_of_first_part(parts: [u8]) -> Int? {
  end = head_size + Int(try parts.be32(0))
  if end <= parts.size { end } else { none }
}

fn unsealed(parts: [u8]) -> [u8]? {
  body = parts[head_size..(try end_of_first_part(parts))]
  if parts.be32(4) == crc.crc32(0, body) { body } else { none }
}

fn after_first_part(parts: [u8]) -> [u8]? { parts[(try end_of_first_part(parts))..] }
