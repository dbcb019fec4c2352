import random
import system { FakeDisk }

with Fs, Disk, FileInfo, FileControl = FakeDisk.new()

type Side = Int where 1 <= it <= 60
type FewSets = Int where 1 <= it <= 6

fn noise(width: Size, height: Size, seed: Int) -> Picture {
  var rng = random.new(seed)
  Picture { width, height, greys: rng.bytes(width * height) }
}

fn file_of(picture: Picture) -> List<u8> {
  concat([pgm.header(picture.width, picture.height), picture.greys])
}

test "bands give the board that the whole picture does" (
  width: Side,
  height: Side,
  sets: FewSets,
  seed: u32,
) {
  picture = noise(width, height, seed)
  Fs.write_file("photo.pgm", file_of(picture))
  expect find_raster(io.open("photo.pgm")) is not none
  expect read_board("photo.pgm", sets) == board.fit(picture, sets)
}

test "they still do when there are several, or more than the board has rows" {
  (width, height) = each((1000, 1100), (11_000, 100))
  picture = noise(width, height, 1)
  Fs.write_file("photo.pgm", file_of(picture))
  expect read_board("photo.pgm", 1) == board.fit(picture, 1)
}

test "a header that's longer than the first read gives the same board" {
  picture = noise(10, 11, 1)
  comment = "x".repeat(head_bytes - each(0..20))
  Fs.write_file("photo.pgm", concat(["P5 #{comment}\n10 11 255\n", picture.greys]))
  expect read_board("photo.pgm", 1) == picture
}
