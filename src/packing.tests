import bytes { Bytes }

data AsTexts is Bytes { ranking: List<Code> }
data AsPacked is Bytes { ranking: List<PackedCode> }

// Older releases saved a ranking as a list of plain ids.
test "a packed ranking is saved and read just as a list of its ids is" {
  characters = "-0123456789abcdefghijklmnopqrstuvwxyz".repeat(2)
  start = each(0..37)
  ranking = List.filled_by(32, at => Code(characters[start..start + at + 1]))
  saved = bytes.encode(AsTexts { ranking })
  packed = AsPacked { ranking: ranking.map(code => PackedCode(code)) }
  expect bytes.encode(packed) == saved
  expect bytes.try_decode<AsPacked>(saved) == some(packed)
}
