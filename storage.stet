// Stores keys and reads them back. A key's bits, their big-endian bytes, its text and its two
// columns all sort alike.

part of findingaid

// Returns none for a number that's no component's key, because it skips a level.
pub fn Key.from_bits(bits: U128) -> Key? {
  claim every key: Key { (result == key) == (key.bits == bits) }

  if skips_no_level(unpack(bits)) { Key { bits } } else { none }
}

// A key's text is always 32 hexadecimal digits. JSON and other formats write it that way too.
pub Key is Shown, FromText {
  misfit = "must be a finding aid key, in 32 hexadecimal digits"

  fn text(self) -> Text { codec.hex(@bits.be_bytes()) }

  fn read(text: Str) -> Key? {
    if text.size != 32 { return none }
    stored = try codec.from_hex(text)
    Key.from_bits(U128 { high: try stored.be64(0), low: try stored.be64(8) })
  }
}

// Each column is its half of the bits less this, so that signed columns sort as the keys do. A
// plain cast would put a half whose top bit is set ahead of the rest.
const column_offset: i128 = 1 << 63

// Returns two signed 64-bit integers, which sort as the keys do, by the first and then the second.
// The first holds the collection, series and subseries, and the second holds the box and folder.
pub fn Key.columns(self) -> (Int, Int) {
  (Int(i128(@bits.high) - column_offset), Int(i128(@bits.low) - column_offset))
}

// Returns none for two numbers that are no key's columns, because they skip a level.
pub fn Key.from_columns(first: Int, second: Int) -> Key? {
  Key.from_bits(U128 {
    high: u64(i128(first) + column_offset),
    low: u64(i128(second) + column_offset),
  })
}
