// A tablet's simulated flash memory, and the journal of entries that it keeps there.
//
// Each record is its length and its checksum, four bytes each, and then an encoded entry.
import bytes
import crc
import ./log { Entry }

pub data PowerCut {}

// How a write ends if the power fails during it.
pub data Tear {
  unwritten: Size,     // how many bytes are missed, modulo one more than there are
  leaves_zeros: Bool,  // whether the rest of the space is left holding zeros
}

pub type Flash { contents: List<u8> = [], coming_tear: Tear? = none }

pub fn Flash.new() -> Flash { Flash {} }

// Makes the power fail during the next write, if there's one before the next `recover`.
pub fn Flash.fail_next_write(edit self, tear: Tear) { @coming_tear = tear }

fn Flash.write(edit self, record: [u8]) {
  tear = @coming_tear else {
    @contents.extend(record)
    return
  }

  written = record.size - tear.unwritten % (record.size + 1)
  @contents.extend(record[..written])
  if tear.leaves_zeros { @contents.grow_by(record.size - written, 0) }
  fail PowerCut {}
}

// Once this returns, the entry survives any crash. If it fails, the entry may or may not have.
pub fn Flash.save(edit self, entry: Entry) {
  body = bytes.encode(entry)
  var record = List<u8>()
  record.put_le32(u32(body.size))
  record.put_le32(crc.crc32c(0, body))
  record.extend(body)
  @write(record)
}

const header_size = 8

// Reads the saved entries after a restart. A torn record is cut off, or it would hide later ones.
pub fn Flash.recover(edit self) -> List<Entry> {
  var entries = List<Entry>(), end: Size = 0
  while record_at(@contents, end) is some(body) {
    entries.push(bytes.try_decode<Entry>(body) else panic("a whole record holds an entry"))
    end += header_size + body.size
  }

  @contents.truncate(end)
  @coming_tear = none
  entries
}

fn record_at(contents: [u8], at: Size) -> [u8]? {
  size = Int(try contents.le32(at))
  checksum = try contents.le32(at + 4)
  body = try contents.slice(at + header_size, at + header_size + size)

  // A header of zeros would pass for an empty record, whose checksum is 0.
  if size > 0 and crc.crc32c(0, body) == checksum { body } else { none }
}
