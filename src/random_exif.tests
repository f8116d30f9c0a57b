// Writes what an eXIf chunk holds, for the tests of several modules.
import cursor { ByteOrder }
import random

// An entry in the directory. A short value is in the first two of the four bytes that it's given.
pub data Entry { tag: u16 = 0x112, kind: u16 = 3, count: u32 = 1, value: u16 }

// The directory starts `gap` bytes after the header.
pub fn exif_of(order: ByteOrder, entries: [Entry], gap: Size = 0) -> List<u8> {
  var bytes = copy (if order is :big { "MM" } else { "II" }).bytes
  put(edit bytes, order, 42, 2)
  put(edit bytes, order, 8 + gap, 4)
  bytes.grow_by(gap, 1)
  put(edit bytes, order, entries.size, 2)
  for entry in entries {
    put(edit bytes, order, entry.tag, 2)
    put(edit bytes, order, entry.kind, 2)
    put(edit bytes, order, entry.count, 4)
    put(edit bytes, order, entry.value, 2)
    put(edit bytes, order, 0, 2)
  }

  put(edit bytes, order, 0, 4)  // No other directory follows.
  bytes
}

fn put(edit bytes: List<u8>, order: ByteOrder, number: Int, size: Size) {
  lowest_first = u32(number).le_bytes()[..size]
  bytes.extend(if order is :big { lowest_first.reversed() } else { copy lowest_first })
}

// Has the orientation anywhere among entries that differ from one only in their tags.
pub fn random_exif(edit rng: random.Rng, orientation: Int) -> List<u8> {
  var entries = List.filled_by(rng.below(5), _ => {
    Entry { tag: u16([0x100, 0x111, 0x1201, 0x8769][rng.below(4)]), value: u16(1 + rng.below(8)) }
  })

  entries.insert(rng.below(entries.size + 1), Entry { value: u16(orientation) })
  exif_of([ByteOrder.big, :little][rng.below(2)], entries, rng.below(2) * rng.below(30))
}
