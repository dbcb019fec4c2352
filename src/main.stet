// dominoes [OPTIONS] [PICTURE]
import cli
import cores
import io
import ./board { Sets }
import ./invent
import ./pgm
import ./photo
import ./picture { Picture }
import ./plan
import ./preview

type Threads = Int where it >= 1

// Arranges complete double-nine domino sets into a portrait, and prints the laying plan.
data Options {
  // a greyscale PGM picture, or - for standard input; without one, a face is invented
  picture: cli.FileOrDash?,
  sets: Sets = 1000,  // how many sets of 55 tiles to use
  seed: Int = 1,      // chooses the pairing of the cells, and the invented face
  threads: Threads?,  // use at most this many threads, and not one for each core
  preview: Bool,      // print a PGM picture of the laid tiles in place of the plan
}

Options is cli.Cli { picture as "PICTURE" }

// Returns a picture with a pixel for each cell of the board.
fn board_picture(options: Options) -> Picture {
  file = options.picture else {
    (columns, rows) = board.shape(options.sets, invent.width_share, invent.height_share)
    return invent.portrait(columns, rows, options.seed)
  }

  photo.read_board(file.path(), options.sets)
}

fn main() -> u8 {
  options = cli.read<Options>("dominoes") catch e { return cli.report(e) }
  if options.threads is some(threads) { cores.at_most(threads) }

  picture = board_picture(options) catch e {
    return match e {
      io.Error(reason) => io.report(2, "dominoes: {reason}")
      pgm.Problem(problem) => io.report(1, "dominoes: can't use the picture: {problem.message}")
    }
  }

  laid = plan.arrange(picture, options.sets, options.seed)
  if options.preview {
    preview.write(laid.ends(), laid.board.width, piece => Stdout.write(piece))
  } else {
    laid.print()
  }

  if Stdout.flush() is :failed(reason) {
    error = io.Error { path: "standard output", reason }
    return io.report(3, "dominoes: the output is incomplete: {error}")
  }

  0
}
