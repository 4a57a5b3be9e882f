import codec
import ./log { Work }
import ./sketches { sketch }

test "a power cut at any byte keeps the earlier entries, and later ones can follow" {
  first = sketch(0, [0], "001")
  torn = sketch(0, [1], "01.")
  later = sketch(0, [1], "000")
  body = bytes.encode<Entry>(torn)
  at = each(0..=header_size + body.size)
  leaves_zeros = each(false, true)

  var flash = Flash()
  flash.save(first)
  flash.fail_next_write(Tear { unwritten: header_size + body.size - at, leaves_zeros })
  expect flash.save(torn) fails PowerCut {}

  // The record is whole if all of it was written, or if zeros were all that was left to write.
  is_whole = at >= header_size and body[at - header_size..].all(byte => leaves_zeros and byte == 0)
  kept: List<Entry> = if is_whole { [first, torn] } else { [first] }
  expect flash.recover() == kept

  flash.save(later)
  expect flash.recover() == kept + [later]
}

test "any entries read back" (entries: List<Entry>) {
  var flash = Flash()
  for entry in entries { flash.save(entry) }
  expect flash.recover() == entries
}

// Where a write tears goes by its length, so one more byte would change what old scripts print.
test "work without a date is saved as it was before there were dates" {
  work = Work { treatment: :thinning, stand: "A", cells: [1, 0] }
  expect codec.hex(bytes.encode(Entry { author: 1, seen: [2, 0], act: :work(work) }))
    == "83c1682f962cf5c1f88983f8126a465e994201004141c0a6b342020001"
}
