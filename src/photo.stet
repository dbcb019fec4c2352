// Reads a picture, and fits it to the board. The usual kind of file is never held whole: each
// thread reads the pixels under one row of cells at a time.
import cores
import io
import ./board { Frame, Sets }
import ./pgm { Raster }
import ./picture { Picture }

// A file with a longer header than this is read whole.
const head_bytes = 4096
const bytes_per_band = 1 << 19

// Returns a picture with a pixel for each cell. With no path, it reads standard input.
pub fn read_board(path: Path?, sets: Sets) -> Picture {
  file = (if path is some(name) { io.open(name) } else { io.open_stdin() })
    else return read_whole(io.stdin(), sets)

  raster = find_raster(file) else return read_whole(file.into_reader(), sets)
  frame = Frame.new(sets, raster.width, raster.height)
  count = min((raster.width * raster.height).ceil_div(bytes_per_band), frame.rows)
  bands = List.filled_by(count, at => (frame.rows * at / count, frame.rows * (at + 1) / count))
  greys = cores.map(bands, band => read_band(file, raster, frame, band.0, band.1)).flatten()
  Picture { width: frame.columns, height: frame.rows, greys }
}

fn read_whole(take reader: io.Reader, sets: Sets) -> Picture {
  board.fit(pgm.decode(reader.read_all()), sets)
}

fn find_raster(file: io.File) -> Raster? {
  stat = file.stat()
  if stat.kind is not :file { return none }
  pgm.find_raster(try file.read_exact(0, min(stat.size, head_bytes)), stat.size)
}

fn read_band(
  file: io.File,
  raster: Raster,
  frame: Frame,
  first_row: Int,
  end_row: Int,
) -> List<u8> {
  var greys = List<u8>.filled((end_row - first_row) * frame.columns, 0), buffer = List<u8>()
  for row in first_row..end_row {
    (start, end) = frame.pixels_under(row)
    buffer.grow_to(end - start, 0)
    edit lines = buffer[..end - start]
    if file.read_at(raster.start + start, edit lines) < lines.size { fail file.error(:busy) }
    frame.fit_row(row, lines, edit greys.chunk(row - first_row, frame.columns))
  }

  greys
}
