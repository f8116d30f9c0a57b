// quiltplan DESIGN PICTURE [--preview FILE]
//
// This is the only module that touches files.
import cli
import io
import system
import ./design { Design }
import ./design_file
import ./grid { grid_for }
import ./instructions
import ./pattern { best_pattern }
import ./picture_file { Contents }
import ./plan { Plan }
import ./png_format
import ./png_reader
import ./preview
import ./sketch
import ./slices { Slices }

// Plans a bargello quilt that looks like a picture, and prints how much fabric to buy and how to
// sew it.
data Options {
  design: cli.File,    // the fabrics, the tube and the limits
  picture: cli.File,   // a PNG, or a sketch in the fabrics' letters
  preview: cli.File?,  // where to save a PNG of the finished quilt
}

Options is cli.Cli {
  design as "DESIGN", picture as "PICTURE", preview as "-p --preview"
}

// This is room for the longest tube that can be planned, four times over.
const max_design_size = 32 << 20

// A smaller PNG takes little memory, and is as quick to read all at once. Only the time and the
// memory depend on this size.
const min_streamed_size = 256 << 10

const no_plan = 1
const bad_input = 2
const lost_output = 3

data Failure { exit_code: u8, message: Text }

fn bad_file(file: cli.File, message: Str) -> Failure {
  Failure { exit_code: bad_input, message: "{file}: {message}" }
}

fn unreadable(error: io.Error) -> Failure {
  Failure { exit_code: bad_input, message: "{error.unquoted()}" }
}

fn read_design(file: cli.File) -> Design {
  bytes = io.read(file.path(), max_design_size) catch e {
    if e.reason is not :too_large { fail unreadable(e) }
    fail bad_file(file, "a design has at most {max_design_size >> 20} MB")
  }

  text = bytes.utf8() else fail bad_file(file, "a design has to be text, in UTF-8")
  design_file.parse(text) catch e { fail bad_file(file, "{e}") }
}

// Returns the picture, stretched over `count` slices. A PNG gets one of three readers, which give
// the same answers:
// - A large one in an ordinary file is streamed from there, and none of it is held.
// - Any other is held whole, if it has up to `png_reader.min_start` bytes.
// - A longer one, as in a pipe, has that much of its start held, and the rest is read as it comes.
fn read_picture(file: cli.File, design: Design, count: Size) -> Slices {
  strips = design.tube.size
  {
    // If the file couldn't be read or was changing, reading it again deals with that.
    streamed = stream_png(file.path(), count, strips) catch io.Error(_) { Streamed.skipped }
    match take streamed {
      :sound(slices) => return slices
      :faulty(problem) => fail problem
      :skipped => {}
    }

    opened = io.open(file.path())
    match read_contents(opened, design) {
      :whole_png(bytes) =>
        png_reader.read_bytes(bytes, png_reader.sharing_for(bytes.size), count, strips)
      :start_of_png(start) =>
        png_reader.read_on(start, count, strips, (at, edit into) => opened.read_at(at, edit into))
      :text(text) => Slices.of(sketch.parse(text, design.fabrics), count, strips)
    }
  } catch e {
    fail match e {
      png_format.Problem(problem) => bad_file(file, problem.message)
      picture_file.Mistake(mistake) => bad_file(file, "{mistake}")
      sketch.Mistake(mistake) => bad_file(file, "{mistake}")
      io.Error(error) => unreadable(error)
    }
  }
}

// A file that's being saved can look damaged. So a problem is returned as a value, which
// `fail_if_changed` throws away if the file changed. A failure would skip that test.
type Streamed = sound(Slices) | faulty(png_format.Problem) | skipped

fn stream_png(path: Path, count: Size, strips: Size) -> Streamed {
  // This looks before it opens, since a named pipe mustn't be opened twice.
  stat = io.stat(path) else return :skipped
  if stat.kind is not :file or stat.size < min_streamed_size { return :skipped }

  opened = io.open(path)
  opened.fail_if_changed(() => {
    start = opened.read_exact(0, 8) else return Streamed.skipped
    if not png_reader.is_png(start) { return :skipped }

    sharing = png_reader.sharing_for(stat.size)
    slices = png_reader.read(opened.size(), sharing, count, strips, (at, edit into) => {
      opened.read_at(at, edit into)
    }) catch png_format.Problem(problem) {
      return :faulty(problem)
    }

    :sound(slices)
  })
}

fn read_contents(opened: io.File, design: Design) -> Contents {
  stat = opened.stat()
  if stat.kind is :file and stat.size <= picture_file.max_whole_size {
    return Contents.of(opened.read_all())
  }

  var at: Size = 0
  picture_file.gather(design.fabrics, () => opened.next_at(edit at))
}

// Whether standard output is an ordinary file, and `path` leads to it.
fn is_file_for_instructions(path: Path) -> Bool {
  io.stat("/dev/stdout")?.kind == :file and io.is_same_file(path, "/dev/stdout")
}

fn save_preview(options: Options, plan: Plan) {
  file = options.preview else return
  path = file.path()
  {
    if io.is_same_file(path, options.design.path())
        or io.is_same_file(path, options.picture.path()) {
      fail bad_file(file, "the preview would overwrite an input")
    }

    if is_file_for_instructions(path) {
      fail bad_file(file, "the preview would overwrite the instructions")
    }

    io.save_or_print(path, add => add(preview.png(plan)))
  } catch io.Error(e) {
    fail Failure { exit_code: lost_output, message: "{e.unquoted()}" }
  }
}

fn run(options: Options) {
  design = read_design(options.design)
  grid = grid_for(design) catch e {
    // A mistake in the picture is reported first.
    _ = read_picture(options.picture, design, 1)
    fail Failure { exit_code: no_plan, message: e.explanation(design) }
  }

  slices = read_picture(options.picture, design, grid.slices)
  pattern = best_pattern(design, grid, slices) catch e {
    fail Failure { exit_code: no_plan, message: e.explanation(design) }
  }

  save_preview(options, pattern.plan)
  io.with_stdout(print => print(instructions.write(pattern))) catch e {
    fail Failure { exit_code: lost_output, message: "the instructions are incomplete: {e.text()}" }
  }
}

fn main() -> u8 {
  options = cli.read<Options>("quiltplan") catch e { return cli.report(e) }
  run(options) catch failure {
    return io.report(failure.exit_code, "quiltplan: {system.unquoted_line(failure.message)}")
  }

  0
}
