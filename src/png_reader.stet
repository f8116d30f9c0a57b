// Reads a PNG of any color type and bit depth, interlaced or not, straight into slices. Neither the
// file nor its pixels are held whole, unless it's interlaced.
import cores
import tasks
import ./png_chunks { Description, Reader }
import ./png_expander { Expander, Portion }
import ./png_format { Problem, read_colors, read_header }
import ./png_jobs { Agenda, Cutter, Job }
import ./png_rows { Painter }
import ./png_writer { signature }
import ./slices { Slices }
import ./zlib { Splitter, max_expansion }

// A picture that compresses this many times over is taken for a drawing.
const flat_ratio = 40

// The stages that can't be shared keep no more than this many cores busy.
const max_workers = 6

// A file of this size takes about as long to read as a core does to start.
const bytes_per_worker = 1 << 18

// Every file of at least this size is read in the same way, so its start can stand for its size.
pub const min_start = 64 << 20

// How many cores share the reading, and about how many bytes each takes at a time.
pub data Sharing { workers: Size, segment_size: Size }

const alone = Sharing { workers: 1, segment_size: 1 << 15 }

// Only main's own task can start cores.
pub fn sharing_for(file_size: Size) -> Sharing {
  if file_size < 2 * bytes_per_worker { return alone }
  workers = min(file_size / bytes_per_worker, min(cores.count(), max_workers))
  if workers == 1 { alone } else { Sharing { workers, segment_size: 128 << 10 } }
}

pub fn is_png(file: [u8]) -> Bool { file.starts_with(signature) }

pub fn read_bytes(file: [u8], sharing: Sharing, count: Size, strips: Size) -> Slices fails Problem {
  require is_png(file)

  read(file.size, sharing, count, strips, (at, edit into) => read_from(file, at, edit into))
}

// Reads a PNG of unknown size, such as one in a pipe, whose `start` has been read already.
// `read_rest` is given offsets that follow on from each other.
pub fn read_on<E: Copy>(
  start: [u8],
  count: Size,
  strips: Size,
  read_rest: concurrent fn(Int, edit [u8]) -> Int fails E,
) -> Slices {
  require is_png(start), start.size >= min_start

  read(start.size, sharing_for(start.size), count, strips, (at, edit into) => {
    read_from_both(start, read_rest, at, edit into)
  })
}

fn read_from_both<E>(
  start: [u8],
  read_rest: fn(Int, edit [u8]) -> Int fails E,
  at: Int,
  edit into: [u8],
) -> Int {
  held = read_from(start, min(at, start.size), edit into)
  if held == into.size { held } else { held + read_rest(at + held, edit into[held..]) }
}

fn read_from(file: [u8], at: Int, edit into: [u8]) -> Int {
  bytes = file[at..].first_items(into.size)
  into[..bytes.size].copy_from(bytes)
  bytes.size
}

// Returns the picture, upright, as `count` slices of `strips` cells. `read_at` fills a buffer from
// an offset in the file, and returns how much it read.
pub fn read<E: Copy>(
  file_size: Size,
  sharing: Sharing,
  count: Size,
  strips: Size,
  read_at: concurrent fn(Int, edit [u8]) -> Int fails E,
) -> Slices {
  var reader = Reader.new(file_size), first = List<u8>()
  reader.read_data(edit first, 1, read_at)

  // A fault in a later chunk comes before any in the picture, so the rest is read either way.
  (expander, painter) = prepare(
    reader.description, file_size, sharing, count, strips,
  ) catch problem {
    reader.read_to_end(read_at)
    fail problem
  }

  splitter = Splitter.new(first, sharing.segment_size, sharing.workers > 1)
  agenda = Agenda.new(Cutter { reader, splitter }, expander, painter, sharing.workers)
  var slices: Slices? = none
  (reader, slices) = work_through(agenda, sharing.workers, read_at).finish()
  reader.read_to_end(read_at)
  slices else fail Problem.damaged
}

fn prepare(
  description: Description,
  file_size: Size,
  sharing: Sharing,
  count: Size,
  strips: Size,
) -> (Expander, Painter) {
  header = read_header(description.header)
  colors = read_colors(header, description.palette, description.transparency)
  if header.stored_size() / max_expansion > file_size { fail Problem.damaged }

  is_flat = header.stored_size() / flat_ratio > file_size
  portion: Portion = if is_flat { :rows } else if sharing.workers == 1 { :bands } else { :segments }
  orientation = description.exif?.orientation else :top_left
  (Expander.new(header, portion), Painter.new(header, colors, orientation, count, strips))
}

// Returns whether the job found the file damaged.
fn attempt<E>(edit job: Job, read_at: fn(Int, edit [u8]) -> Int fails E) -> Bool {
  job.run(read_at) catch Problem(_) { return true }
  false
}

fn work_through<E: Copy>(
  take agenda: Agenda,
  workers: Size,
  read_at: concurrent fn(Int, edit [u8]) -> Int fails E,
) -> Agenda {
  if workers == 1 {
    while take agenda.take_job(0) is some(job) {
      var running = job
      has_failed = attempt(edit running, read_at)
      agenda.put_back(0, running, has_failed)
    }

    return agenda
  }

  changed = tasks.Notify.new()
  with Board = SharedAgenda { agenda, changed } {
    cores.each(workers, worker => {
      var turn = Turn.wait
      loop {
        match take turn {
          :work(job) => {
            var running = job
            has_failed = attempt(edit running, read_at)
            turn = Board.trade(worker, running, has_failed)
          }
          :wait => {
            turn = :stop
            _ = changed.wait_until(forever, () => {
              next = Board.next(worker)
              if next is :wait { return false }
              turn = next
              true
            })
          }
          :stop => return
        }
      }
    })

    Board.close()
  }
}

type Turn = work(Job) | wait | stop

type SharedAgenda { agenda: Agenda?, changed: tasks.Notify }

locked port Board = SharedAgenda { next, trade, close }

fn SharedAgenda.next(edit self, worker: Size) -> Turn {
  edit agenda = @agenda else return :stop
  if agenda.is_over() { return :stop }
  :work(agenda.take_job(worker) else return :wait)
}

fn SharedAgenda.trade(edit self, worker: Size, take job: Job, has_failed: Bool) -> Turn {
  if edit @agenda is some(agenda) { agenda.put_back(worker, job, has_failed) }
  @changed.wake_all()
  @next(worker)
}

fn SharedAgenda.close(edit self) -> Agenda { @agenda.take() else panic("it's closed once") }
