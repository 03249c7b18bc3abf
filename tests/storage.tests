import findingaid { Key, pack }
import json { Json }
import u128 { U128 }

test "a key's text is 32 hexadecimal digits" {
  key = pack([7, 2, 1, 14, 3])
  expect "{key}" == "00000700002000010000000e00000003"
  expect Key.read("00000700002000010000000E00000003") == key
}

test "text that isn't a key is refused" {
  text = each(
    "",
    "0000070000200001000000000000000",
    "000007000020000100000000000000000",
    "+0000700002000010000000000000000",
    "0000070000200001000000000000000g",
    "000007000020000100000000000000é",
    "00000000000000000000000000000000",
    "00000700000000010000000000000000",
  )

  expect Key.read(text) is none
}

test "bits that skip a level are refused" {
  expect Key.from_bits(u128.zero) is none
  expect Key.from_bits(U128 { high: 0x000000_00002_00001, low: 0 }) is none
  expect Key.from_bits(U128 { high: 0x000007_00002_00000, low: 0xe_0000_0000 }) is none
  expect Key.from_bits(U128 { high: 0x000007_00002_00001, low: 3 }) is none
}

test "stored keys read back, and sort as the keys do" (a: Key, b: Key) {
  expect Key.from_bits(a.bits) == a and Key.read("{a}") == a
  expect ("{a}" < "{b}") == (a < b)
  expect (a.bits.be_bytes() < b.bits.be_bytes()) == (a < b)
}

data Row is Json { key: Key }

test "JSON holds a key as its text" {
  row = Row { key: pack([7]) }
  expect json.encode(row) == `{"key":"00000700000000000000000000000000"}`
  expect json.decode<Row>(json.encode(row)) == row
  expect json.try_decode<Row>(`{"key":"00000000000000000000000000000007"}`) is none
}

test "JSON that doesn't hold a key is told what one looks like" {
  expect json.decode<Row>(`{"key":"box 14"}`) fails problem
    and "{problem}".contains("must be a finding aid key, in 32 hexadecimal digits")
}
