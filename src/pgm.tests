import random

test "a plain picture, with comments" {
  expect decode("P2 # by hand\r3 2\n# white:\n9\n0 3 9\n9 6 1 # done\n")
    == Picture { width: 3, height: 2, greys: [0, 85, 255, 255, 170, 28] }
}

test "a binary picture's pixels may look like blanks or comments" {
  expect decode("P5\n3 1\n255\n\n# ").greys == ['\n', '#', ' ']
  expect decode("P5 1 1 255# note\na\n").greys == ['a']
}

test "a picture reads back as it was written" (row: List<u8>, last: u8) {
  picture = Picture { width: row.size + 1, height: 2, greys: row + [last, last] + row }
  expect decode(concat([header(picture.width, picture.height), picture.greys])) == picture
}

test "sixteen-bit pixels are scaled to the nearest grey" {
  expect decode(concat(["P5 3 1 65535\n", [0, 128, 0, 129, 255, 255]])).greys == [0, 1, 255]
}

test "another format, or a header with a part missing, is refused" {
  expect decode(each("", "P6 1 1 255\nabc", "GIF89a")) fails :not_pgm
  expect decode(each("P2", "P21 1 9 0", "P2 0 1 9", "P2 1 -1 9 0", "P2 1 1 0 0")) fails :bad_header
}

test "a header's numbers have to be in range, and end in a blank" {
  expect decode(
    each("P2 1 1 65536 0", "P5 1 1 255xa", "P2 99999999999999999999 1 9 0")
  ) fails :bad_header
}

test "the pixels have to be just what the header says" {
  expect decode("P2 2 1 9 0 ") fails :cut_short
  expect decode("P5 2 1 255\na") fails :cut_short
  expect decode("P5 1 1 255# the comment never ends") fails :cut_short
  expect decode("P5 2 1 256\nabc") fails :cut_short
  expect decode("P5 9000000000000000000 9000000000000000000 255\na") fails :cut_short
  expect decode("P2 2 1 9 0 10") fails :bad_pixel
  expect decode("P2 2 1 9 0 x") fails :bad_pixel
  expect decode("P5 1 1 9\na") fails :bad_pixel
  expect decode("P2 1 1 9 0 0") fails :extra_data
  expect decode("P5 1 1 255\nab") fails :extra_data
}

test "a spare byte is reported ahead of a bad pixel only if the pixels may be out of step" {
  expect decode(each("P5 1 1 256\nzz ", "P5 1 1 9\r\nz")) fails :extra_data
  expect decode(each("P5 1 1 9\nzz", "P2 1 1 9 10 x")) fails :bad_pixel
}

test "a comment may only follow the pixels of a plain picture" {
  expect decode("P2 1 1 255 97 # done\n").greys == ['a']
  expect decode("P5 1 1 255\na # done\n") fails :extra_data
}

test "a binary picture that's cut anywhere is refused" {
  file = "P5 # note\n2 2\n255\nabcd"
  expect decode(file.bytes[..each(0..file.size)]) fails _
}

test "no damage causes a panic" (is_plain: Bool, changes: List<(u8, u8)>) {
  var file =
    copy (if is_plain { "P2 #\n2 2 300 1 20 300 4" } else { "P5 #\n2 1 65000\nabcd" }).bytes
  for (at, byte) in changes.first_items(3) { file[Int(at) % file.size] = byte }
  _ = decode(file) catch _ { return }
}

test "a raster is found only where decoding gives the same greys" (
  changes: List<(u8, u8)>,
  cut: u8,
) {
  var file = copy "P5 #\n2 2 255#\n\n b#".bytes
  for (at, byte) in changes.first_items(2) { file[Int(at) % file.size] = byte }
  Raster { width, height, start } = find_raster(file.first_items(cut % 24), file.size) else return
  expect decode(file) == Picture { width, height, greys: copy file[start..] }
}

test "a raster has eight bits a pixel, and just as many as its header says" {
  expect find_raster("P5\n3 2\n255\nab", 17) == Raster { width: 3, height: 2, start: 11 }
  expect find_raster("P5\n3 2\n255\nab", each(16, 18)) is none
  expect find_raster(each("P5\n3 2\n254\nab", "P2\n3 2\n255\n1 ", "P5\n3 2\n255"), 17) is none
}

test "a plain picture that's cut within its last number is refused" {
  expect decode("P2 2 1 255\n255 255\n").greys == [255, 255]
  expect decode("P2 2 1 255\n255 25") fails :open_ended
}

test "a last number that has no room for another digit needs no line end" {
  expect decode("P2 2 1 255\n255 26").greys == [255, 26]
}

table Depth | white: Int {
  one_digit | 9
  percent   | 100
  one_byte  | 255
  nine_bits | 256
  ten_bits  | 1023
  two_bytes | 65_535
}

// Returns a small picture, and a file of it that's laid out in any of the ways that Netpbm allows.
fn any_file(is_plain: Bool, depth: Depth, seed: Int) -> (Picture, List<u8>) {
  var rng = random.new(seed)
  gaps = [" ", "\n", "\t ", "\r\n", " # 12\n", "\n#\r"]
  (width, height, white) = (rng.between(1, 3), rng.between(1, 3), depth.white)

  // Many of the pixels look like blanks, as those of a dark photograph do.
  levels = List.filled_by(width * height, _ => {
    if rng.chance(0.5) { min(rng.between(9, 13), white) } else { rng.between(0, white) }
  })

  var file = copy (if is_plain { "P2" } else { "P5" }).bytes
  for number in [width, height, white] { file.extend("{gaps[rng.below(gaps.size)]}{number}") }
  file.extend(if rng.chance(0.8) { "\n" } else { "# note\n" })
  for level in levels {
    if is_plain {
      file.extend("{level.zero_pad(rng.between(1, 3))}{gaps[rng.below(gaps.size)]}")
    } else if white > 255 {
      file.put_be16(u16(level))
    } else {
      file.push(u8(level))
    }
  }

  greys = levels.map(level => u8((510 * level + white) / (2 * white)))
  (Picture { width, height, greys }, file)
}

test "a whole file gives its picture" (is_plain: Bool, depth: Depth, seed: u32) {
  (picture, file) = any_file(is_plain, depth, seed)
  expect decode(file) == picture
  if is_plain or depth.white != 255 { return }

  start = file.size - picture.greys.size
  expect find_raster(file, file.size)
    == Raster { width: picture.width, height: picture.height, start }
}

test "a file that's cut never gives another picture" (is_plain: Bool, depth: Depth, seed: u32) {
  (picture, file) = any_file(is_plain, depth, seed)
  for size in 0..file.size {
    decoded = decode(file[..size]) catch _ { continue }
    expect decoded == picture
  }
}

test "a binary picture of two bytes a pixel is refused wherever it gains a byte" (seed: u32) {
  for depth in Depth.all.filter(depth => depth.white > 255) {
    (picture, file) = any_file(false, depth, seed)
    for at in file.size - 2 * picture.greys.size..=file.size {
      for byte in " \t\r\n\u{b}\u{c}#a\0".bytes {
        expect decode(concat([file[..at], [byte], file[at..]])) fails :extra_data
      }
    }
  }
}

test "blanks may follow any other picture" (is_plain: Bool, depth: Depth, seed: u32) {
  if not is_plain and depth.white > 255 { return }

  (picture, file) = any_file(is_plain, depth, seed)
  for spare in ["\n", "\r\n", " \t\n\n"] { expect decode(concat([file, spare])) == picture }
}

test "a binary picture whose header ends in CR LF isn't read one pixel out of step" {
  expect decode("P5\r\n3 1\r\n255\r\nab ") fails :extra_data
  expect decode("P5\r3 1\r255\r\nab").greys == ['\n', 'a', 'b']
}

test "a file whose line ends became CR LF never gives another picture" (
  is_plain: Bool,
  depth: Depth,
  seed: u32,
) {
  (picture, file) = any_file(is_plain, depth, seed)
  converted = file.replace("\n", "\r\n")
  if is_plain { expect decode(converted) == picture } else { expect decode(converted) fails _ }
}
