// Divides the reading of a PNG's rows into jobs, so that several cores can share it.
//
// The bytes pass through four stages: they're cut into segments, read as tokens, expanded into
// windows, and painted. Any number of segments can be read at once. Each other stage has state that
// goes out with its job, so it has one job at a time, in order.
//
// Moving bytes between cores costs about as much as a stage does. So each worker has a segment of
// its own, which it takes through the stages, and it paints the windows that it has filled.
import ./png_chunks { Reader }
import ./png_expander { Expander, Outcome }
import ./png_rows { Painter, Piece }
import ./slices { Slices }
import ./zlib { Segment, Splitter, Window }

pub data Cutter { reader: Reader, splitter: Splitter }

pub type Job =
  | cut(Cutter, Segment)
  | read_ahead(Segment)
  | expand(Expander, Segment, is_new: Bool, Outcome)
  | paint(Painter, Window, Piece)

// Does the job, which keeps all that it holds, even if it fails.
pub fn Job.run<E>(edit self, read_at: fn(Int, edit [u8]) -> Int fails E) {
  match edit self {
    :cut(cutter, segment) => {
      edit reader = cutter.reader
      cutter.splitter.cut(
        edit segment,
        (edit data, size) => reader.read_data(edit data, size, read_at),
      )
    }
    :read_ahead(segment) => segment.read_ahead()
    :expand(expander, segment, is_new, outcome) => {
      if is_new { expander.add(edit segment) }
      outcome = expander.expand(edit segment)
    }
    :paint(painter, window, piece) => painter.paint(piece, edit window)
  }
}

// How far a worker's segment has got. It's none while it's out with a job.
type Stage = empty | cut | read | expanding

data Seat { segment: Segment?, stage: Stage = :empty }

// A window, and the worker that had it last.
data Held { window: Window, worker: Size }

pub type Agenda {
  cutter: Cutter?,
  expander: Expander?,
  painter: Painter?,
  seats: List<Seat>,

  // The workers whose segments are still to be expanded, in order.
  turns: Deque<Size> = Deque(),
  spare_windows: List<Held>,
  full_windows: Deque<(Held, Piece)> = Deque(),
  checksum: u32? = none,
  is_damaged: Bool = false,
}

pub fn Agenda.new(
  take cutter: Cutter,
  take expander: Expander,
  take painter: Painter,
  workers: Size,
) -> Agenda {
  require workers >= 1

  Agenda {
    cutter,
    expander,
    painter,
    seats: List.filled_by(workers, _ => Seat { segment: Segment.new() }),
    spare_windows: List.filled_by(workers, worker => Held { window: Window.new(), worker }),
  }
}

// Whether no more jobs will be given out.
pub fn Agenda.is_over(self) -> Bool {
  @is_damaged or (@checksum is not none and @full_windows.is_empty())
}

// Takes a job that's ready, for a worker that has none.
pub fn Agenda.take_job(edit self, worker: Size) -> Job? {
  if @is_over() { return none }
  if @take_expanding(worker) is some(job) { return job }
  if @full_windows.first()?.0.worker == worker and @take_painting() is some(job) { return job }
  @take_early_stage(worker) else @take_painting()
}

fn Agenda.take_expanding(edit self, worker: Size) -> Job? {
  stage = @seats[worker].stage
  if @turns.first() != worker or stage is :cut or @checksum is not none { return none }

  if edit @expander is some(expander) and expander.window is none {
    if @spare_windows.is_empty() { return none }
    own = @spare_windows.find_where(spare => spare.worker == worker) else 0
    expander.window = take @spare_windows.swap_remove(own).window
  }

  expander = @expander.take() else panic("only the worker whose turn it is expands")
  :expand(expander, @take_segment(worker), is_new: stage is :read, Outcome {})
}

fn Agenda.take_painting(edit self) -> Job? {
  if @painter is none { return none }
  (held, piece) = try @full_windows.pop_front()
  :paint(try @painter.take(), take held.window, piece)
}

fn Agenda.take_early_stage(edit self, worker: Size) -> Job? {
  match @seats[worker].stage {
    :empty if @checksum is none and @cutter?.splitter.is_done == false =>
      :cut(try @cutter.take(), @take_segment(worker))
    :cut => :read_ahead(@take_segment(worker))
    else => none
  }
}

fn Agenda.take_segment(edit self, worker: Size) -> Segment {
  @seats[worker].segment.take() else panic("a worker has one job at a time")
}

// Takes a job back once it has been run.
pub fn Agenda.put_back(edit self, worker: Size, take job: Job, has_failed: Bool) {
  if has_failed { @is_damaged = true }
  match take job {
    :cut(cutter, segment) => {
      @cutter = cutter
      @seats[worker] = Seat { segment, stage: :cut }
      @turns.push_back(worker)
    }
    :read_ahead(segment) => @seats[worker] = Seat { segment, stage: :read }
    :expand(expander, segment, _, outcome) => {
      @seats[worker] = Seat {
        segment,
        stage: if outcome.is_segment_spent { :empty } else { :expanding },
      }

      if outcome.is_segment_spent { @turns.pop_front() }

      var returned = expander
      if outcome.piece is some(piece) {
        window = returned.window.take() else panic("a piece is in a window")
        @full_windows.push_back((Held { window, worker }, piece))
      }

      @checksum = returned.checksum
      @expander = returned
    }
    :paint(painter, window, _) => {
      @painter = painter
      @spare_windows.push(Held { window, worker })
    }
  }

  // The stream was cut off.
  if @cutter?.splitter.is_done == true and @turns.is_empty() { @is_damaged = true }
}

// Once it's over and every job is back, returns the reader, and the slices unless they're damaged.
pub fn Agenda.finish(take self) -> (Reader, Slices?) {
  (some(cutter), some(painter)) = (take @cutter, take @painter) else panic("every job is back")
  if @is_damaged { return (take cutter.reader, none) }
  (take cutter.reader, painter.finish(@checksum else panic("the last piece has the checksum")))
}
