// quiltplan DESIGN PICTURE [--preview FILE]
//
// This is the only module that touches files.
import cli
import io
import system
import ./design { Design }
import ./design_file
import ./grid { grid_for }
import ./instructions
import ./pattern { best_pattern }
import ./plan { Plan }
import ./png_format
import ./png_reader
import ./preview
import ./sketch
import ./slices { Slices }

// Plans a bargello quilt that looks like a picture, and prints how much fabric to buy and how to
// sew it.
data Options {
  design: cli.File,    // the fabrics, the tube and the limits
  picture: cli.File,   // a PNG, or a sketch in the fabrics' letters
  preview: cli.File?,  // where to save a PNG of the finished quilt
}

Options is cli.Cli {
  design as "DESIGN", picture as "PICTURE", preview as "-p --preview"
}

// This is room for the longest tube that can be planned, four times over.
const max_design_size = 32 << 20

// A sketch may have as many bytes as a PNG may have pixels.
const max_sketch_size = 256 << 20

const min_large_file = 1 << 18

// A file that can't be a picture is read this much further, to tell whether it's text.
const max_read_past_stray = 1 << 26

const no_plan = 1
const bad_input = 2
const lost_output = 3

data Failure { exit_code: u8, message: Text }

data LongSketch {}

fn bad_file(file: cli.File, message: Str) -> Failure {
  Failure { exit_code: bad_input, message: "{file}: {message}" }
}

fn unreadable(error: io.Error) -> Failure {
  Failure { exit_code: bad_input, message: "{error.unquoted()}" }
}

fn read_design(file: cli.File) -> Design {
  bytes = io.read(file.path(), max_design_size) catch e {
    if e.reason is not :too_large { fail unreadable(e) }
    fail bad_file(file, "a design has at most {max_design_size >> 20} MB")
  }

  text = bytes.utf8() else fail bad_file(file, "a design has to be text, in UTF-8")
  design_file.parse(text) catch e { fail bad_file(file, "{e}") }
}

// Returns the picture, stretched over `count` slices.
fn read_picture(file: cli.File, design: Design, count: Size) -> Slices {
  strips = design.tube.size
  {
    if read_large_png(file, count, strips) is some(slices) { return slices }

    opened = io.open(file.path())
    bytes = read_enough(opened, design)
    if png_reader.is_png(bytes) {
      if bytes.size <= png_reader.min_start {
        return png_reader.read_bytes(bytes, png_reader.sharing_for(bytes.size), count, strips)
      }

      return png_reader.read_on(
        bytes,
        count,
        strips,
        (at, edit into) => opened.read_at(at, edit into),
      )
    }

    text =
      bytes.utf8() else fail bad_file(file, "a picture has to be a PNG, or a sketch in letters")
    picture = sketch.parse(text, design.fabrics) catch e { fail bad_file(file, "{e}") }
    Slices.of(picture, count, strips)
  } catch e {
    fail match e {
      png_format.Problem(problem) => bad_file(file, problem.message)
      LongSketch(_) => bad_file(file, "a sketch has at most {max_sketch_size >> 20} MB")
      io.Error(error) => unreadable(error)
      Failure(failure) => failure
    }
  }
}

// A wrong file may be larger than memory, or endless. So this returns just the start of a long PNG,
// all of a file that could be a sketch, and otherwise enough of it to have its first mistake.
fn read_enough(opened: io.File, design: Design) -> List<u8> {
  stat = opened.stat()
  if stat.kind is :file and stat.size <= max_read_past_stray { return opened.read_all() }

  var bytes = List<u8>(), at: Size = 0, stray: Size = 0
  while opened.next_at(edit at) is some(chunk) {
    bytes.extend(chunk)
    if png_reader.is_png(bytes) {
      if bytes.size > png_reader.min_start { break }
      continue
    }

    stray = sketch.find_stray(bytes, stray, design.fabrics)
    if stray > max_sketch_size { fail LongSketch {} }
    if bytes.size - stray > max_read_past_stray {
      bytes.truncate(bytes.trim_partial_char().size)
      break
    }
  }

  bytes
}

// Reads a large PNG a piece at a time. Returns none for anything else, and if the file couldn't be
// read or was changing: reading it again deals with that.
fn read_large_png(file: cli.File, count: Size, strips: Size) -> Slices? {
  var problem: png_format.Problem? = none
  slices: Slices? = {
    stat = try io.stat(file.path())
    if stat.kind is not :file or stat.size < min_large_file { return none }

    opened = io.open(file.path())
    opened.fail_if_changed(() => {
      if not png_reader.is_png(try opened.read_exact(0, 8)) { return none }
      png_reader.read(
        opened.size(),
        png_reader.sharing_for(stat.size),
        count,
        strips,
        (at, edit into) => opened.read_at(at, edit into),
      ) catch png_format.Problem(found) {
        problem = found
        none
      }
    })
  } catch _ {
    return none
  }

  if problem is some(found) { fail found }
  slices
}

// Whether standard output is an ordinary file, and `path` leads to it.
fn is_file_for_instructions(path: Path) -> Bool {
  io.stat("/dev/stdout")?.kind == :file and io.is_same_file(path, "/dev/stdout")
}

fn save_preview(options: Options, plan: Plan) {
  file = options.preview else return
  path = file.path()
  {
    if io.is_same_file(path, options.design.path())
        or io.is_same_file(path, options.picture.path()) {
      fail bad_file(file, "the preview would overwrite an input")
    }

    if is_file_for_instructions(path) {
      fail bad_file(file, "the preview would overwrite the instructions")
    }

    io.save_or_print(path, add => add(preview.png(plan)))
  } catch io.Error(e) {
    fail Failure { exit_code: lost_output, message: "{e.unquoted()}" }
  }
}

fn run(options: Options) {
  design = read_design(options.design)
  grid = grid_for(design) catch e {
    // A mistake in the picture is reported first.
    _ = read_picture(options.picture, design, 1)
    fail Failure { exit_code: no_plan, message: e.explanation(design) }
  }

  slices = read_picture(options.picture, design, grid.slices)
  pattern = best_pattern(design, grid, slices) catch e {
    fail Failure { exit_code: no_plan, message: e.explanation(design) }
  }

  save_preview(options, pattern.plan)
  io.with_stdout(print => print(instructions.write(pattern))) catch e {
    fail Failure { exit_code: lost_output, message: "the instructions are incomplete: {e.text()}" }
  }
}

fn main() -> u8 {
  options = cli.read<Options>("quiltplan") catch e { return cli.report(e) }
  run(options) catch failure {
    return io.report(failure.exit_code, "quiltplan: {system.unquoted_line(failure.message)}")
  }

  0
}
