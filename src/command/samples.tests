// The pictures that the command's tests use.

// It has fewer pixels than any board has cells. It's for tests in which the picture hardly matters.
pub const enlarged = "P2 2 2 9  0 3  6 9"

// These show how a picture is cropped to a board of another shape. The plain ones are read whole,
// and the binary one in bands.
pub const square = "P2\n# c\n4 4\n255\n0 60 120 180 240 200 30 90 10 255 140 70 220 40 170 110\n"
pub const upright_plain = "P2\n# c\n3 4\n9\n0 9 3 7 1 8 2 6 4 9 0 5\n"
const upright_binary = "P5\n3 4\n255\n!~A0z#Pe(q:X"

// These two have a pixel for each cell of their boards, so nothing is cropped or averaged. They're
// for cutting into panels.
const fits_one_set = """
  P2
  10 11
  255
  198 85 28 198 0 57 113 142 198 142
  57 142 0 198 28 170 85 28 113 0
  170 142 85 113 85 0 113 28 0 227
  255 255 170 255 170 85 113 198 0 28
  142 85 57 57 28 28 0 170 227 198
  255 142 227 227 142 227 170 170 255 0
  142 142 85 227 85 85 170 113 255 28
  255 57 198 255 170 227 113 57 113 113
  198 198 28 142 255 85 0 0 255 113
  57 28 255 227 113 227 57 198 57 227
  170 57 85 57 170 198 28 227 142 0

  """

const fits_two_sets = """
  P2
  22 10
  255
  57 85 142 142 142 28 170 198 142 85 227 0 198 57 85 227 28 255 227 227 198 57
  198 113 0 255 113 85 170 170 28 85 227 57 113 142 85 227 28 0 85 0 198 57
  85 170 57 85 170 142 170 28 170 57 113 255 85 255 28 85 227 142 113 28 170 255
  0 57 28 255 142 227 28 142 227 227 113 0 227 113 227 57 170 57 227 113 57 198
  198 198 255 0 113 57 113 198 142 227 57 170 142 142 85 255 170 0 113 142 28 255
  57 227 198 0 142 57 28 0 0 57 28 85 142 198 198 227 0 227 198 170 198 142
  255 255 113 0 57 142 28 170 198 85 28 113 85 142 57 28 0 255 0 113 170 142
  28 227 0 57 85 227 227 170 170 28 0 57 198 142 255 170 0 113 198 113 255 85
  198 28 255 113 142 57 57 255 0 113 255 0 170 170 85 170 28 198 28 142 113 255
  227 198 255 227 198 113 255 255 113 170 28 170 113 85 0 255 0 198 28 85 85 85

  """

// Its last pixel is missing, so it's refused as damaged.
const cut_short = "P5 2 2 255\nabc"

// The files that each test's machine starts with.
pub const files: List<(Text, Text)> = [
  ("enlarged.pgm", enlarged),
  ("square.pgm", square),
  ("upright_binary.pgm", upright_binary),
  ("fits_one_set.pgm", fits_one_set),
  ("fits_two_sets.pgm", fits_two_sets),
  ("cut_short.pgm", cut_short),
]
