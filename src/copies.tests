// Each character is a word, and a digit in the letter is a blank for that many.
fn shifts_in(sent: Str, letter: Str) -> List<Size>? {
  var wanted = List<Word>(), limits: List<Size> = [0]
  for byte in letter.bytes {
    if byte.to_digit(10) is some(limit) {
      limits[wanted.size] = limit
    } else {
      wanted.push(byte)
      limits.push(0)
    }
  }

  find(sent.bytes.map(byte => Word(byte)), wanted, limits)
}

test "a copy has every word, and nothing else outside its blanks" {
  expect shifts_in("abc", "abc") == [0, 0, 0, 0]
  expect shifts_in("xabyycz", "1ab2c1") == [1, 1, 3, 4]
  expect shifts_in("abc", "1ab2c1") == [0, 0, 0, 0]
  expect shifts_in(each("axbc", "ab", "abyyyc", "xxabc", "abczz", "bac"), "1ab2c1") is none
}

test "earlier blanks take fewer words, if the later ones have room" {
  expect shifts_in("abbbc", "a2b2c") == [0, 0, 2, 2]
  expect shifts_in("abbbc", "a2b1c") == [0, 1, 2, 2]
  expect shifts_in("abxbcd", "a2bc1") == [0, 2, 2, 3]
}

test "an empty blank doesn't break a match" {
  expect matches([1, 1, 3, 4], 10, 20)
    == [Match { position: 11, offset: 20, size: 2 }, Match { position: 15, offset: 22, size: 1 }]
}
