// A tablet's simulated flash memory, and the journal of entries that it keeps there.
//
// Each record is its length and its checksum, four bytes each, and then an encoded entry.
import bytes
import crc
import ./log { Entry }

pub data PowerCut {}

// How a write ends if the power fails during it.
pub data Tear {
  unwritten: Size,     // how many bytes are missed, modulo one more than there are
  leaves_zeros: Bool,  // whether the rest of the space is left holding zeros
}

spec data Record { at: Int, body: [u8] }

pub type Flash {
  contents: List<u8> = [],
  coming_tear: Tear? = none,
  whole: ProofOnly<List<Record>> = proof_only([]),  // each that was saved or recovered
}
  // Those records stay intact, and no save succeeds until a torn one has been cut off.
  claim begins_with(@contents, @whole)
  claim @coming_tear is not none or @contents.size == end_of(@whole, @whole.size)

// Where the first `count` records end.
spec fn end_of(records: [Record], count: Int) -> Int {
  if records.get(count - 1) is some(last) { last.at + header_size + last.body.size } else { 0 }
}

spec fn begins_with(contents: [u8], records: [Record]) -> Bool {
  every index, record in records {
    record.at == end_of(records, index) and has_record(contents, record.at, record.body)
  }
}

spec fn has_record(contents: [u8], at: Int, body: [u8]) -> Bool {
  0 <= at
    and body.size > 0
    and at + header_size + body.size <= contents.size
    and little_endian(contents[at..at + 4]) == body.size
    and little_endian(contents[at + 4..at + 8]) == crc.crc32c_of(0, body)
    and contents[at + header_size..at + header_size + body.size] == body
}

pub fn Flash.new() -> Flash { Flash {} }

// The entry is in a whole record, so every `recover` from now on returns it.
pub spec fn Flash.keeps(self, entry: Entry) -> Bool {
  any record in @whole { reads_as(record.body, entry) }
}

// It was either written for this entry, or has been read as it.
spec fn reads_as(body: [u8], entry: Entry) -> Bool {
  bytes.spells(body, entry) or bytes.is_copy(decode(body), entry)
}

fn decode(body: [u8]) -> Entry? { bytes.try_decode<Entry>(body) }

pub spec fn Flash.grew_from(self, earlier: Flash) -> Bool { earlier.whole.is_prefix_of(@whole) }

// Makes the power fail during the next write, if there's one before the next `recover`.
pub fn Flash.fail_next_write(edit self, tear: Tear) {
  claim @grew_from(old self)

  @coming_tear = tear
}

fn write(edit contents: List<u8>, record: [u8], coming_tear: Tear?) {
  claim (old contents).is_prefix_of(contents)
  claim succeeds == (coming_tear is none)
  claim if succeeds { contents == old contents + record }

  tear = coming_tear else {
    contents.extend(record)
    return
  }

  written = record.size - tear.unwritten % (record.size + 1)
  contents.extend(record[..written])
  if tear.leaves_zeros { contents.grow_by(record.size - written, 0) }
  fail PowerCut {}
}

// Once this returns, the entry survives any crash. If it fails, the entry may or may not have.
pub fn Flash.save(edit self, entry: Entry) {
  claim @grew_from(old self)
  claim if succeeds { @keeps(entry) }

  body = bytes.encode(entry)
  var record = List<u8>()
  record.put_le32(u32(body.size))
  record.put_le32(crc.crc32c(0, body))
  record.extend(body)
  spec at = @contents.size
  write(edit @contents, record, @coming_tear)
  @whole = proof_only(@whole + [Record { at, body }])
}

const header_size = 8

// Reads the saved entries after a restart. A torn record is cut off, or it would hide later ones.
pub fn Flash.recover(edit self) -> List<Entry> {
  claim @grew_from(old self)
  claim every entry: Entry {
    if (old self).keeps(entry) {
      any recovered in result { bytes.is_copy(recovered, entry) }
    }
  }

  claim every entry in result { @keeps(entry) }

  var entries = List<Entry>(), end: Size = 0
  spec var found: [Record] = []
  while record_at(@contents, end) is some(body) {
    invariant entries.size == found.size
      and end == end_of(found, found.size)
      and end <= @contents.size
    invariant begins_with(@contents, found)
    invariant every index, record in found { reads_as(record.body, entries[index]) }
    invariant every index in 0..min(found.size, @whole.size) { found[index] == @whole[index] }
    invariant every index, record in found {
      every entry: Entry {
        if reads_as(record.body, entry) { bytes.is_copy(entries[index], entry) }
      }
    }

    spec found = found + [Record { at: end, body }]
    entries.push(decode(body) else panic("a whole record holds an entry"))
    end += header_size + body.size
  }

  prove found.size >= @whole.size
  @whole = proof_only(found)
  @contents.truncate(end)
  @coming_tear = none
  entries
}

fn record_at(contents: [u8], at: Size) -> [u8]? {
  claim if result is some(body) { has_record(contents, at, body) }
  claim every body: List<u8> {
    if has_record(contents, at, body) { result == body }
  }

  size = Int(try contents.le32(at))
  checksum = try contents.le32(at + 4)
  body = try contents.slice(at + header_size, at + header_size + size)

  // A header of zeros would pass for an empty record, whose checksum is 0.
  if size > 0 and crc.crc32c(0, body) == checksum { body } else { none }
}
