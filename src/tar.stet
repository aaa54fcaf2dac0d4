// Writes the framing of a POSIX tar archive. An archive is each file's `header`, contents and
// `padding`, and then `ending`.

const block_bytes = 512
const max_plain_name_bytes = 100

pub const ending: [u8; 1024] = [0; 1024]

// A name that's long or isn't ASCII goes in an extended header, which comes before the plain one.
pub fn header(name: Str, size: Size, modified: Moment) -> List<u8> {
  if name.size <= max_plain_name_bytes and name.is_ascii() {
    return block(name, '0', size, modified)
  }

  record = path_record(name)
  concat([
    block("PaxHeader", 'x', record.size, modified),
    record,
    padding(record.size),
    block(name.first_bytes(max_plain_name_bytes), '0', size, modified),
  ])
}

pub fn padding(size: Size) -> List<u8> { List.filled(size.round_up(block_bytes) - size, u8(0)) }

// A record begins with its own length, which counts the digits that it's written in.
fn path_record(name: Str) -> Text {
  rest = " path={name}\n"
  var length = rest.size
  while length != "{length}".size + rest.size { length += 1 }
  "{length}{rest}"
}

fn block(name: Str, kind: u8, size: Size, modified: Moment) -> List<u8> {
  require name.size <= max_plain_name_bytes, size < 1 << 33

  var bytes = List.filled(block_bytes, u8(0))
  put(edit bytes, 0, name)
  put(edit bytes, 100, "0000644")  // the mode
  put(edit bytes, 108, "0000000")  // the owner
  put(edit bytes, 116, "0000000")  // the group
  put(edit bytes, 124, size.to_radix(8, 11))
  put(edit bytes, 136, modified.seconds().to_radix(8, 11))
  put(edit bytes, 148, "        ")  // The checksum counts its own place as spaces.
  bytes[156] = kind
  put(edit bytes, 257, "ustar\000")
  checksum = bytes.sum(byte => Int(byte))
  put(edit bytes, 148, "{checksum.to_radix(8, 6)}\0")
  bytes
}

fn put(edit bytes: [u8], at: Size, text: Str) {
  for offset, byte in text.bytes { bytes[at + offset] = byte }
}
