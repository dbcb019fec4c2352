// dominoes [OPTIONS] [PICTURE]
import cli
import cores
import io
import ./board { Columns, Fitted, Sets, Sizing }
import ./invent
import ./panels { Extent, Panel, PanelNumber, Panels }
import ./pgm
import ./photo
import ./plan { Plan }
import ./preview

type Threads = Int where it >= 1

// Arranges complete double-nine domino sets into a portrait, and prints the laying plan.
data Options {
  // a greyscale PGM picture, or - for standard input; without one, a face is invented
  picture: cli.FileOrDash?,
  sets: Sets = 1000,   // how many sets of 55 tiles to use
  columns: Columns?,   // make the board N cells wide, where N divides 110 times the sets
  seed: Int = 1,       // chooses the pairing of the cells, and the invented face
  threads: Threads?,   // use at most this many threads, and not one for each core
  preview: Bool,       // print a PGM picture of the laid tiles in place of the plan
  panel: Extent?,      // lay the tiles on panels of W columns and H rows, with a sheet for each
  only: PanelNumber?,  // print just this panel's sheet, or with --preview draw just this panel
} where only is none or panel is not none, "--only needs --panel"

Options is cli.Cli {
  picture as "PICTURE", columns as "--columns N", panel as "--panel WxH", only as "--only N"
}

// Fits the picture that was named to the board, or else invents a face.
fn make_board(options: Options) -> Fitted {
  proved require board.can_fill(options.sets, options.columns)
  claim if succeeds and options.columns is some(columns) { result.board.width == columns }

  // A face is never invented in place of a picture that was named.
  claim if succeeds and options.picture is not none {
    any photo.read_board(_, _) returned fitted { result == fitted }
  }

  // A face is drawn to fit, so none of it is cropped.
  claim if succeeds and options.picture is none { result.heavy_crop is none }

  sizing = Sizing { sets: options.sets, columns: options.columns }
  file = options.picture else {
    Extent { columns, rows } = board.shape(sizing, invent.width_share, invent.height_share)
    return Fitted { board: invent.portrait(columns, rows, options.seed) }
  }

  photo.read_board(file.path(), sizing)
}

// Returns why the board can't be laid in these panels, or why there's no panel `only`.
fn refusal(panels: Panels, only: Size?) -> LogLine? {
  claim (result is none) == (panels.first_odd() is none and (only else 1) <= panels.count())

  if panels.first_odd() is some(odd) {
    sizes: LogLine = "the board is {panels.board}, so panel {odd} is {panels.panel(odd).size()}"
    return "{sizes}, and an odd number of cells can't be tiled"
  }

  if only is some(number) and number > panels.count() {
    return "--only is past the last panel: the number of panels is {panels.count()}"
  }

  none
}

fn width_refusal(sets: Sets, columns: Columns) -> LogLine {
  (cells, widest) = (board.cells_per_set * sets, board.widest_within(sets, columns))
  "--columns must divide the {cells} cells into whole rows: the next width down is {widest}"
}

fn warn_of_crop(percent: Int, size: Extent) {
  Log.line("dominoes: {percent}% of the picture is cropped to fit a board of {size}")
}

fn print(laid: Plan, is_preview: Bool, only: Size?) {
  claim if not is_preview {
    io.printed() == if only is some(number) { laid.sheet_text(number) } else { laid.text() }
  }

  claim if is_preview {
    any Plan.ends(_) returned ends {
      laid.has_ends(ends)
        and io.printed() == preview.file_of(
          ends,
          laid.board.width,
          if only is some(number) { laid.panels().panel(number) } else { Panel.whole(laid.board) },
        )
    }
  }

  if is_preview {
    panel = if only is some(number) { laid.panels().panel(number) } else { Panel.whole(laid.board) }
    preview.print(laid.ends(), laid.board.width, panel)
  } else if only is some(number) {
    laid.print_sheet(number, laid.ends())
  } else {
    laid.print()
  }
}

// Returns the exit code of a run that has printed all that it has to.
fn finish_output() -> u8 {
  :failed(reason) = Stdout.flush() else return 0
  error = io.Error { path: "standard output", reason }
  io.report(3, "dominoes: the output is incomplete: {error}")
}

fn main() -> u8 {
  // What's printed is one plan, for the picture, the sets, the seed, the width and the panels that
  // were asked for. So a picture that's refused gives none.
  claim before print(laid, is_preview, only) {
    any make_board(options) returned fitted {
      laid.board == fitted.board
        and laid.sets == options.sets
        and laid.seed == options.seed
        and (options.columns is none or options.columns == laid.board.width)
        and laid.panel_size == options.panel
        and is_preview == options.preview
        and only == options.only?.value
    }
  }

  // The plan is made with the seed that was asked for, whatever the number of threads.
  claim before plan.arrange(_, _, seed, _) {
    any make_board(options) returned _ { seed == options.seed }
  }

  // Nothing is printed of a picture that's mostly cropped without a warning, and no other run gets
  // one.
  claim before print(_, _, _) {
    any make_board(_) returned fitted {
      warn_of_crop.calls.size == Int(fitted.heavy_crop is not none)
    }
  }

  claim after warn_of_crop(_, _) returned _ { print called }
  claim before warn_of_crop(percent, size) {
    any make_board(_) returned fitted {
      fitted.heavy_crop == percent
        and size.columns == fitted.board.width
        and size.rows == fitted.board.height
    }
  }

  // Success means that the help or a plan was printed, and that none of it was lost. Whatever is
  // printed, losing it gives 3, and nothing ends the program before that's known.
  claim if result == 0 {
    (cli.report returned 0 or print called) and Stdout.flush returned :done
  }

  claim if cli.report returned 0 or print called {
    result == if Stdout.flush returned :done { 0 } else { 3 }
  }

  claim Exit.quit never called
  claim before print(_, _, _) { Stdout.flush never called }
  claim before cli.report(_) { Stdout.flush never called }
  claim print.calls.size <= 1
  claim never uses Stdout.write except [print, cli.read, cli.report]

  // If `cli.read` printed the help itself, it would end the program without our check of the
  // output.
  options = cli.read<Options>("dominoes", prints_help: false) catch e {
    code = cli.report(e)
    return if code == 0 { finish_output() } else { code }
  }

  if options.threads is some(threads) { cores.at_most(threads) }

  // Such a width would leave tiles over, or cells bare.
  if options.columns is some(columns) and not board.can_fill(options.sets, columns) {
    return io.report(2, "dominoes: {width_refusal(options.sets, columns)}")
  }

  fitted = make_board(options) catch e {
    return match e {
      io.Error(reason) => io.report(2, "dominoes: {reason}")
      pgm.Problem(problem) => io.report(1, "dominoes: can't use the picture: {problem.message}")
    }
  }

  only = options.only?.value
  panels = Panels.of(fitted.board, options.panel)
  if refusal(panels, only) is some(reason) { return io.report(2, "dominoes: {reason}") }
  if fitted.heavy_crop is some(percent) { warn_of_crop(percent, panels.board) }

  laid = plan.arrange(take fitted.board, options.sets, options.seed, options.panel)
  print(laid, options.preview, only)
  finish_output()
}
