import random
import sim
import system { FakeDisk }
import tasks
import ./picture { Picture }

with Fs, Disk, FileInfo, FileControl = FakeDisk.new()

type Side = Int where 1 <= it <= 60
type FewSets = Int where 1 <= it <= 6

const one_set = Sizing { sets: 1 }

fn noise(width: Size, height: Size, seed: Int) -> Picture {
  var rng = random.new(seed)
  Picture { width, height, greys: rng.bytes(width * height) }
}

fn file_of(picture: Picture) -> List<u8> {
  concat([pgm.header(picture.width, picture.height), picture.greys])
}

fn raster_in(file: io.File) -> Raster? {
  stat = file.stat()
  pgm.find_raster(try read_head(file, stat), stat.size)
}

test "bands give the board that the whole picture does" (
  width: Side,
  height: Side,
  sets: FewSets,
  seed: u32,
) {
  picture = noise(width, height, seed)
  Fs.write_file("photo.pgm", file_of(picture))
  opened = io.open("photo.pgm")
  expect raster_in(opened) is not none
  expect read_board("photo.pgm", Sizing { sets }) == board.fit(picture, Sizing { sets })
}

test "they still do when there are several, or more than the board has rows" {
  (width, height) = each((1000, 1100), (11_000, 100))
  picture = noise(width, height, 1)
  Fs.write_file("photo.pgm", file_of(picture))
  expect read_board("photo.pgm", one_set) == board.fit(picture, one_set)
}

test "they still do at a chosen width, however unlike the picture's shape" {
  (width, height) = each((7, 9), (300, 2), (2, 300), (700, 900))
  columns = each(1, 5, 11, 110)
  picture = noise(width, height, 1)
  Fs.write_file("photo.pgm", file_of(picture))
  sizing = Sizing { sets: 1, columns }
  expect read_board("photo.pgm", sizing) == board.fit(picture, sizing)
}

test "a header that's longer than the first read gives the same board" {
  picture = noise(10, 11, 1)
  comment = "x".repeat(head_bytes - each(0..20))
  Fs.write_file("photo.pgm", concat(["P5 #{comment}\n10 11 255\n", picture.greys]))
  expect read_board("photo.pgm", one_set).board == picture
}

test "a file that comes up short in any band is refused" {
  file = file_of(noise(1000, 1100, 1))
  Fs.write_file("photo.pgm", file)
  opened = io.open("photo.pgm")
  raster = raster_in(opened) else panic("it's a raster")
  Fs.write_file("photo.pgm", file[..each(0, 100, file.size / 2, file.size - 1)])
  frame = Frame.new(one_set, 1000, 1100)
  expect read_bands(opened, raster, frame) fails io.Error { reason: :changed, .. }
}

// Either picture would do, but a part of each wouldn't, and nor would a part of one.
test "a file that another program rewrites meanwhile gives one whole picture, or none" {
  (dark, light) = (List.filled(130, u8(10)), List.filled(130, u8(200)))
  header = pgm.header(10, 13)
  rewritten = concat([header, light[..each(130, 129, 60)]])
  simulate(only: [], () => {
    Fs.write_file("photo.pgm", concat([header, dark]))
    _ = tasks.map([true, false], is_reader => {
      if not is_reader {
        _ = tasks.sleep(1us)
        return Fs.write_file("photo.pgm", rewritten)
      }

      greys = (read_board("photo.pgm", one_set) catch _ { return }).board.greys
      expect greys == dark[..110] or (greys == light[..110] and rewritten.ends_with(light))
    })
  })
}
