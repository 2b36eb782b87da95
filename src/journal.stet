// The folder in which a restore keeps its state from one run to the next.
import io
import json
import ./restore { Restore }
import ./setup { Goals }

pub type JournalError = in_use | other_setup | damaged(json.Error) | disk(io.Error)

pub JournalError is Shown {
  fn text(self) -> LogLine {
    match self {
      :in_use => "another run is using the journal"
      :other_setup => "the journal is for other magnets or another setup, so name a new folder"
      :damaged(e) => "the journal is damaged: {e}"
      :disk(e) => "can't use the journal: {e}"
    }
  }
}

fn file_in(folder: Path) -> Path { "{folder}/restore.json" }

// Returns the restore of these groups that an earlier run began, if any did.
pub fn load(folder: Path, groups: [Goals]) -> Restore? {
  claim if succeeds and result is some(job) { job.groups.map(members => members.goals) == groups }

  contents = io.read(file_in(folder)) catch e {
    if e.reason is :missing { return none }
    fail JournalError.disk(e)
  }

  job = json.decode_saved<Restore>(contents) catch e { fail JournalError.damaged(e) }
  if job.groups.map(each_group => each_group.goals) != groups { fail JournalError.other_setup }
  job
}

// The right to save in a folder, which one run has at a time. `kept` is what this run last saved.
pub type Journal { folder: Path, _lock: io.Lock, kept: Restore? }

pub fn open(folder: Path) -> Journal {
  claim if succeeds { result.kept is none }

  io.make_folders(folder) catch e { fail JournalError.disk(e) }
  lock = io.lock("{folder}/", 0s) catch e {
    fail if e.reason is :busy { JournalError.in_use } else { JournalError.disk(e) }
  }

  Journal { folder, _lock: lock, kept: none }
}

// Makes the state durable, and returns whether it was news.
pub fn Journal.keep(edit self, job: Restore) -> Bool {
  claim if succeeds { @kept == job }
  claim if @kept != old @kept { io.save returned _ }
  claim before io.save(_, contents) { contents == json.encode(job).bytes }

  if @kept is some(last) and last == job { return false }

  io.save(file_in(@folder), json.encode(job)) catch e { fail JournalError.disk(e) }
  @kept = job
  true
}
