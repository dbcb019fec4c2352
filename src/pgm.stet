// Netpbm's greyscale format, in its plain and binary forms.
import ./picture { Picture }

pub table Problem | message: LogLine {
  not_pgm         | "it isn't a greyscale PGM picture (P2 or P5)"
  bad_header      | "its width, height or white level is missing or out of range"
  cut_short       | "it ends before its last pixel"
  open_ended      | "its last pixel may be cut short, since no line end follows it"
  bad_pixel       | "a pixel isn't a number from 0 to its white level"
  extra_data      | "there's more after its last pixel"
}

// A file begins with its form's magic number.
table Form | magic: Str {
  plain    | "P2"
  binary   | "P5"
}

const blanks = ascii_set(" \t\r\n\u{b}\u{c}")
const line_ends = ascii_set("\r\n")
const digits = ascii_set("0123456789")

type Reader { rest: [u8] }

// Returns what goes before a picture's greys, to make a file of them.
pub fn header(width: Size, height: Size) -> Text { "P5\n{width} {height}\n255\n" }

// True if a file that begins with these bytes, however few, could be a picture.
pub fn could_begin(head: [u8]) -> Bool {
  Form.all.any(form => form.magic.bytes.starts_with(head.first_items(form.magic.size)))
}

pub fn decode(file: [u8]) -> Picture {
  // However a file is damaged, it's refused with a Problem and not with a crash.
  claim never panics
  claim terminates

  form = Form.all.first_where(known => file.starts_with(known.magic)) else fail Problem.not_pgm
  var reader = Reader { rest: file[form.magic.size..] }
  (width, height, white) = reader.header() else fail Problem.bad_header

  // Every pixel takes at least a byte, so a false header can't make this allocate much.
  if width > reader.rest.size / height { fail Problem.cut_short }
  greys = match form {
    :plain => reader.plain_greys(width * height, white)
    :binary => reader.binary_greys(width * height, white)
  }

  Picture { width, height, greys }
}

// A picture that needs no decoding: from `start` on, each of the file's bytes is a grey.
pub data Raster { width: Size, height: Size, start: Size } where width > 0, height > 0

// Looks at the beginning of a file of this size, and returns none unless it's sure to be a raster
// with nothing after it. Only `decode` can say what any other file holds, or what's wrong with it.
pub fn find_raster(head: [u8], file_size: Size) -> Raster? {
  claim never panics
  claim if result is some(raster) { raster.start + raster.width * raster.height == file_size }

  var reader = Reader { rest: try head.strip_prefix(Form.binary.magic) }
  (width, height, white) = try reader.header()
  reader.skip_comment()
  if white != 255 or not blanks.has(try reader.rest.first()) { return none }

  start = head.size - reader.rest.size + 1
  if width.checked_mul(height) != file_size - start { return none }
  Raster { width, height, start }
}

// Returns the width, the height and the white level.
fn Reader.header(edit self) -> (Int, Int, Int)? {
  (width, height, white) = (try @number(), try @number(), try @number())
  if width < 1 or height < 1 or not (1 <= white <= 65_535) { return none }
  (width, height, white)
}

fn Reader.plain_greys(edit self, count: Size, white: Int) -> List<u8> {
  var greys = List<u8>()
  for _ in 0..count {
    level = @number() else fail if @rest.is_empty() { Problem.cut_short } else { Problem.bad_pixel }
    greys.push(to_grey(level, white))

    // If there's room for another digit, the file may have been cut within this number.
    if @rest.is_empty() and greys.size == count and level <= white / 10 { fail Problem.open_ended }
  }

  @check_trailer(allowed_trailer(:plain, white))
  greys
}

fn Reader.binary_greys(edit self, count: Size, white: Int) -> List<u8> {
  // Pixels of two bytes are only accepted if they fill the file, from the header's last blank on.
  spec tail = old @rest
  spec comment = if tail.starts_with("#") { tail.find_in(line_ends) else tail.size } else { 0 }
  claim if succeeds and white > 255 { tail.size == comment + 1 + 2 * count }

  // Just one blank ends the header, since the first pixel may look like another.
  @skip_comment()
  separator = @rest.first() else fail Problem.cut_short
  if not blanks.has(separator) { fail Problem.bad_header }

  trailer = allowed_trailer(:binary, white, is_after_cr_lf: @rest.starts_with("\r\n"))
  end = 1 + if is_wide(white) { 2 * count } else { count }
  levels = @rest.slice(1, end) else fail Problem.cut_short
  @rest = @rest[end..]

  // Pixels that may be out of step mean nothing, so the spare byte is reported before a bad one.
  if trailer is :nothing { @check_trailer(trailer) }
  greys = greys_of(levels, count, white)
  @check_trailer(trailer)
  greys
}

// True if each of a binary picture's pixels takes two bytes.
fn is_wide(white: Int) -> Bool { white > 255 }

fn greys_of(levels: [u8], count: Size, white: Int) -> List<u8> {
  if white == 255 { return copy levels }

  var greys = List<u8>.filled(count, 0)
  for at, edit grey in greys {
    level = if is_wide(white) { Int(levels.load_be16(2 * at)) } else { Int(levels[at]) }
    grey = to_grey(level, white)
  }

  greys
}

// What may follow the last pixel.
type Trailer = nothing | blanks | blanks_and_comments

// `is_after_cr_lf` is true if the header ends in CR LF, as it does in a file that was saved as
// text.
fn allowed_trailer(form: Form, white: Int, is_after_cr_lf: Bool = false) -> Trailer {
  if form is :plain { return :blanks_and_comments }

  // If the file has gained a byte, what seems to be a spare blank is the last of the pixels.
  // They're then out of step, which scrambles wide ones.
  if is_wide(white) { return :nothing }

  // Just the CR ends the header. If a byte is then left over, the LF wasn't a pixel.
  if is_after_cr_lf { return :nothing }

  :blanks
}

fn Reader.check_trailer(edit self, trailer: Trailer) {
  match trailer {
    :nothing => {}
    :blanks => @skip_blanks()
    :blanks_and_comments => @skip_blanks_and_comments()
  }

  if not @rest.is_empty() { fail Problem.extra_data }
}

fn to_grey(level: Int, white: Int) -> u8 {
  require level >= 0, 1 <= white <= 65_535
  claim fails == (level > white)
  claim if succeeds { 2 * (result * white - 255 * level).abs() <= white }

  if level > white { fail Problem.bad_pixel }
  u8((255 * level + white / 2) / white)
}

// Returns none unless blanks or comments come next, and then a number.
fn Reader.number(edit self) -> Int? {
  size_before = @rest.size
  @skip_blanks_and_comments()
  if @rest.size == size_before { return none }

  end = @rest.skip(0, digits)
  number = try @rest[..end].parse_digits(10)
  @rest = @rest[end..]
  number
}

fn Reader.skip_blanks(edit self) { @rest = @rest[@rest.skip(0, blanks)..] }

fn Reader.skip_blanks_and_comments(edit self) {
  loop {
    @skip_blanks()
    if not @rest.starts_with("#") { return }
    @skip_comment()
  }
}

// Stops at the end of the comment's line.
fn Reader.skip_comment(edit self) {
  if @rest.starts_with("#") { @rest = @rest[(@rest.find_in(line_ends) else @rest.size)..] }
}
