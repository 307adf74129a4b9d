// checkpoint.json, which gives a folder's state, and so decides what each kind of run does with it.
part of archive

// What has to stay the same for the whole of one series.
pub data Job { command: List<Text>, first: Sample, rule: Rule }

pub data Totals { samples: Int = 0, joins: Int = 0, gaps: Int = 0, missing: Int = 0 }

type Stage =
  // The files may have more than the checkpoint counts, and the next run cuts that off.
  | unfinished
  // The series is finished, and splice has written nothing past the checkpoint.
  | sealed
  // It's still finished, but an extension may have begun to write past it.
  | extending

data Checkpoint {
  job: Job,
  next: Int,
  origin: Int,
  series_bytes: Size = 0,
  seams_bytes: Size = 0,
  seams_ending: Text = "",  // The last of those bytes, which show whether they have moved.
  totals: Totals = Totals {},
  // Existing folders have their Stage as these two flags. Use `stage` and `set_stage`.
  is_finished: Bool = false,
  is_unsealed: Bool = false,
}

Checkpoint is Json { is_saved = true }

fn Checkpoint.stage(self) -> Stage {
  if @is_unsealed { :extending } else if @is_finished { :sealed } else { :unfinished }
}

fn Checkpoint.set_stage(edit self, stage: Stage) {
  claim @stage() == stage

  @is_finished = stage is not :unfinished
  @is_unsealed = stage is :extending
}

pub type Purpose = run | fill | extend

// What a run does with a folder that has a checkpoint.
type Admission = carry_on | begin_afresh | refuse_other_job | refuse_unfinished

// A mistyped command leaves an empty series, which isn't worth protecting. But to an extension or a
// fill, even an empty series stays finished.
table admit(purpose: Purpose, stage: Stage, is_same_job: Bool, is_empty: Bool) -> Admission {
  :fill   | :unfinished | _     | _    => :refuse_unfinished
  :run    | _           | _     | true => :begin_afresh
  :extend | _           | false | true => :begin_afresh
  _       | _           | false | _    => :refuse_other_job
  _       | _           | true  | _    => :carry_on
}

// Returns the checkpoint that this run begins from, or refuses the folder.
fn load_checkpoint(folder: Path, job: Job, purpose: Purpose) -> Checkpoint {
  fresh = Checkpoint { job, next: job.first, origin: job.first }
  saved = read_checkpoint(folder) else {
    if purpose is :fill { fail nothing_to_fill(folder) }
    if io.exists("{folder}/series.txt") or io.exists("{folder}/seams.txt") {
      fail error.other("there's a series in {folder.display()}, but no checkpoint.json")
    }

    return fresh
  }

  match admit(purpose, saved.stage(), saved.job == job, saved.next == saved.job.first) {
    :carry_on => saved
    :begin_afresh => fresh
    :refuse_unfinished => fail nothing_to_fill(folder)
    :refuse_other_job => fail error.other(
      "{folder.display()} has a series from another command, --first, --agree or --tolerance"
    )
  }
}

fn nothing_to_fill(folder: Path) -> error.Error {
  error.other("--fill needs a finished series, and {folder.display()} has none")
}

fn read_checkpoint(folder: Path) -> Checkpoint? {
  contents = io.read("{folder}/checkpoint.json") catch io.Error { reason: :missing, .. } {
    return none
  }

  json.decode_saved<Checkpoint>(contents) catch e {
    fail error.other("checkpoint.json is damaged: {e}")
  }
}
