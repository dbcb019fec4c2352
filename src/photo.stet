// Reads a picture, and fits it to the board. The usual kind of file is never held whole: each
// thread reads the pixels under one row of cells at a time.
part proofs/photo

import cores
import io
import ./board { Fitted, Frame, Sizing }
import ./pgm { Raster }

// A file with a longer header than this is read whole.
const head_bytes = 4096
const bytes_per_band = 1 << 19

// Chooses how to read the picture. With no path, it reads standard input.
pub fn read_board(path: Path?, sizing: Sizing) -> Fitted {
  claim if succeeds { result.board.greys.size == 110 * sizing.sets }
  claim if succeeds and sizing.columns is some(columns) { result.board.width == columns }

  // Either way, the frame is the picture's own, and the cells are returned as they were fitted.
  claim if succeeds {
    (any pgm.decode(_) returned whole {
      frame = Frame.new(sizing, whole.width, whole.height)
      frame.gives(whole.greys, result.board) and result.heavy_crop == frame.heavy_crop()
    })
      or any read_bands(_, raster, frame) returned fitted {
        frame.width == raster.width and frame.height == raster.height and result == fitted
      }
  }

  file = (if path is some(name) { io.open(name) } else { io.open_stdin() })
    else return fit_whole(read_stream(io.stdin()), sizing)

  stat = file.stat()
  if stat.kind is not :file { return fit_whole(read_stream(file.reader()), sizing) }

  if read_head(file, stat) is some(head) and pgm.find_raster(head, stat.size) is some(raster) {
    return fit_in_bands(file, stat, raster, sizing)
  }

  fit_whole(read_file(file), sizing)
}

// Refuses input that isn't a picture before the rest is read, since that may be vast or endless.
fn check_start(edit input: io.Reader) {
  // A writer may stall, so this doesn't wait for a second byte if the first is wrong.
  for size in 1..=2 {
    _ = input.fill(size)
    if not pgm.could_begin(input.buffered()) { fail pgm.Problem.not_pgm }
  }
}

fn read_stream(take input: io.Reader) -> List<u8> {
  check_start(edit input)
  input.read_all()
}

// Unlike a stream, a file is read again if it changes meanwhile.
fn read_file(file: io.File) -> List<u8> {
  var start = file.reader()
  check_start(edit start)
  file.read_all()
}

fn fit_whole(file: [u8], sizing: Sizing) -> Fitted { board.fit(pgm.decode(file), sizing) }

// Returns none if the file has shrunk since `stat`.
fn read_head(file: io.File, stat: io.Stat) -> List<u8>? {
  file.read_exact(0, min(stat.size, head_bytes))
}

// `before` is how the file stood before its header was read.
fn fit_in_bands(file: io.File, before: io.Stat, raster: Raster, sizing: Sizing) -> Fitted {
  fitted = read_bands(file, raster, Frame.new(sizing, raster.width, raster.height))

  // If the file was written meanwhile, the bands may be parts of different pictures.
  after = file.stat()
  if after.size != before.size or after.modified != before.modified { fail file.error(:changed) }
  fitted
}

// The same board as `board.fit` gives, however the rows are shared among threads.
fn read_bands(file: io.File, raster: Raster, frame: Frame) -> Fitted {
  claim never uses files except [files.read]
  claim if succeeds {
    result.board.width == frame.columns
      and result.board.height == frame.rows
      and result.heavy_crop == frame.heavy_crop()
  }

  claim every contents: List<u8> {
    if succeeds and io.holds(file.name, contents) and raster.start <= contents.size {
      frame.gives(contents[raster.start..], result.board)
    }
  }

  // A band reads whole lines, so with more bands than lines, several would read the same one.
  most_bands = min(frame.rows, raster.height)
  count = min((raster.width * raster.height).ceil_div(bytes_per_band), most_bands)
  bands = split_rows(frame.rows, count)
  parts = cores.map(bands, band => read_band(file, raster, frame, band.0, band.1))
  prove every contents: List<u8> {
    if io.holds(file.name, contents) and raster.start <= contents.size {
      every at, band in bands {
        is_band(frame, contents[raster.start..], band.0, band.1, parts[at])
      }
    }
  }

  prove every contents: List<u8> {
    if io.holds(file.name, contents) and raster.start <= contents.size {
      is_band(frame, contents[raster.start..], 0, frame.rows, parts.flat_map(part => part))
    }
  } by {
    bands_join_up(frame, contents[raster.start..], bands, parts, count)
  }

  frame.fitted(parts.flatten())
}

// Returns where each band starts and ends.
fn split_rows(rows: Size, count: Int) -> List<(Int, Int)> {
  require count > 0
  claim result.size == count and result[0].0 == 0 and result[count - 1].1 == rows
  claim every at in 1..count { result[at - 1].1 == result[at].0 }

  List.filled_by(count, at => (rows * at / count, rows * (at + 1) / count))
}

spec fn is_band(frame: Frame, pixels: [u8], first_row: Int, end_row: Int, greys: [u8]) -> Bool {
  greys.size == (end_row - first_row) * frame.columns and every at in 0..end_row - first_row {
    frame.has_means(pixels, first_row + at, greys[at * frame.columns..(at + 1) * frame.columns])
  }
}

fn read_band(
  file: io.File,
  raster: Raster,
  frame: Frame,
  first_row: Int,
  end_row: Int,
) -> List<u8> {
  claim every contents: List<u8> {
    if succeeds and io.holds(file.name, contents) and raster.start <= contents.size {
      is_band(frame, contents[raster.start..], first_row, end_row, result)
    }
  }

  var greys = List<u8>.filled((end_row - first_row) * frame.columns, 0), buffer = List<u8>()

  // The pixels that are in the buffer. On a narrow board, thousands of rows may lie on one line.
  var held: (Size, Size) = (0, 0)
  for row in first_row..end_row {
    invariant held.0 <= held.1 and held.1 - held.0 <= buffer.size
    invariant every contents: List<u8> {
      if held.0 < held.1 and io.holds(file.name, contents) and raster.start <= contents.size {
        raster.start + held.1 <= contents.size
          and buffer[..held.1 - held.0] == contents[raster.start..][held.0..held.1]
      }
    }

    invariant every contents: List<u8> {
      if io.holds(file.name, contents) and raster.start <= contents.size {
        every at in 0..row - first_row {
          frame.has_means(
            contents[raster.start..],
            first_row + at,
            greys[at * frame.columns..(at + 1) * frame.columns],
          )
        }
      }
    }

    (start, end) = frame.pixels_under(row)
    if held != (start, end) {
      buffer.grow_to(end - start, 0)
      count = file.read_at(raster.start + start, edit buffer[..end - start])
      if count < end - start { fail file.error(:changed) }
      held = (start, end)
    }

    lines = buffer[..end - start]
    prove every contents: List<u8> {
      if io.holds(file.name, contents) and raster.start <= contents.size {
        frame.are_under(row, lines, contents[raster.start..])
      }
    }

    frame.fit_row(row, lines, edit greys.chunk(row - first_row, frame.columns))
  }

  greys
}
