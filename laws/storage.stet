// The laws of a key's text, bytes and columns.

part of proved

pub proof fn a_keys_text_reads_back(key: Key) {
  claim Key.read(key.text()) == key
  claim key.text().size == 32 and every c in key.text().bytes { c is '0'..='9' | 'a'..='f' }

  codec.hex_digits_match_bytes(key.bits.be_bytes())
}

// A damaged text is refused or is some other key's, and is never taken for one that it doesn't
// spell.
pub proof fn only_a_keys_text_reads_as_it(text: Str, key: Key) {
  claim (Key.read(text) == key)
    == (codec.from_hex(text) is some(bytes) and bytes[..] == key.bits.be_bytes()[..])
}

pub proof fn stored_bytes_sort_as_keys_do(a: Key, b: Key) {
  claim a.bits.be_bytes().less(b.bits.be_bytes()) == (a < b)
}

pub proof fn stored_text_sorts_as_keys_do(a: Key, b: Key) {
  claim (a.text() < b.text()) == (a < b)

  stored_bytes_sort_as_keys_do(a, b)
  codec.hex_digits_match_bytes(a.bits.be_bytes())
  codec.hex_digits_match_bytes(b.bits.be_bytes())
  hex_keeps_the_order(a.bits.be_bytes(), b.bits.be_bytes(), a.text(), b.text())
}

// Stored columns depend on these sums, which are the README's. So the first depends on nothing
// below the subseries, and the second on nothing above the box.
pub proof fn columns_are_the_documented_numbers(key: Key) {
  spec place = key.place()

  claim key.columns().0
    == (place[0] << 40) + ((place.get(1) else 0) << 20) + (place.get(2) else 0) - (1 << 63)

  claim key.columns().1 == ((place.get(3) else 0) << 32) + (place.get(4) else 0) - (1 << 63)
}

// Damaged numbers are refused or are some other key's.
pub proof fn just_a_keys_columns_read_as_it(first: Int, second: Int, key: Key) {
  claim (Key.from_columns(first, second) == key) == (key.columns() == (first, second))
}

pub proof fn stored_columns_sort_as_keys_do(a: Key, b: Key) {
  claim (a.columns() < b.columns()) == (a < b)
}

// A catalog that looks up a range by its columns misses no row, and rewrites or removes no other.
pub proof fn columns_find_just_whats_in_a_range(range: Range, key: Key) {
  claim (range.first.columns() <= key.columns() <= range.last.columns()) == range.has(key)
}

// ---- The terms that these laws use

spec fn hex_digit(value: Int) -> Int {
  if value < 10 { 48 + value } else { 87 + value }
}

spec fn is_hex_of(text: [u8], bytes: [u8]) -> Bool {
  text.size == 2 * bytes.size and every i, byte in bytes {
    text[2 * i] == hex_digit(byte / 16) and text[2 * i + 1] == hex_digit(byte % 16)
  }
}

// ---- Lemmas

proof fn hex_keeps_the_order(a: [u8], b: [u8], a_text: [u8], b_text: [u8]) {
  require a.size == b.size, is_hex_of(a_text, a), is_hex_of(b_text, b)
  decreases a.size

  claim a_text.less(b_text) == a.less(b)

  if a.is_empty() { return }
  if a[0] == b[0] {
    // The first byte that differs decides, and its digits sort as it does.
    hex_keeps_the_order(a[1..], b[1..], a_text[2..], b_text[2..])
  }
}
