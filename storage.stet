// Stores keys and reads them back. A key's bits, their big-endian bytes and its text all sort
// alike.

part of findingaid

// Returns none for a number that's no component's key, because it skips a level.
pub fn Key.from_bits(bits: U128) -> Key? {
  claim every key: Key { (result == key) == (key.bits == bits) }

  if skips_no_level(unpack(bits)) { Key { bits } } else { none }
}

// A key's text is always 32 hexadecimal digits. JSON and other formats write it that way too.
pub Key is Shown, FromText {
  misfit = "must be a finding aid key, in 32 hexadecimal digits"

  fn text(self) -> Text { codec.hex(@bits.be_bytes()) }

  fn read(text: Str) -> Key? {
    if text.size != 32 { return none }
    stored = try codec.from_hex(text)
    Key.from_bits(U128 { high: try stored.be64(0), low: try stored.be64(8) })
  }
}
