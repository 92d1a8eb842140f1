type Chunks = List<(Name, List<u8>)> where it.size <= 4

table Name | text: Str {
  format   | "fmt "
  notes    | "bext"
  capitals | "DATA"
}

test "the header ends after the first data chunk's size, and a file that ends sooner has none" (
  chunks: Chunks,
  sizes: [u32; 2],
  sound: List<u8>,
) {
  var header = concat([each("RIFF", "RF64", "BW64"), sizes[0].le_bytes(), "WAVE"])
  for (name, contents) in chunks {
    header += concat([name.text, u32(contents.size).le_bytes(), contents])
    if contents.size % 2 == 1 { header.push(0) }
  }

  header += concat(["data", sizes[1].le_bytes()])
  expect header_length(concat([header, sound, "data...."])) == header.size
  expect header_length(header) == header.size
  expect sound_length(header) == Int(sizes[1]) and sound_length(header + [0]) is none
  for length in 0..header.size { expect header_length(header[..length]) is none }
}

test "a chunk's contents aren't taken for a chunk" {
  expect header_length(concat(["RIFF....WAVEbext", [8, 0, 0, 0], "data....data...."])) == 36
  expect header_length(concat(["RIFF....WAVEbext", [255, 255, 255, 255], "data...."])) is none
}

expect header_length("RIFX....WAVEdata....") is none
expect header_length("RIFF....AVI data....") is none
