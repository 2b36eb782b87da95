// The folder in which a restore keeps its state from one run to the next.
import io
import json
import ./restore { Restore }
import ./setup { Goals }

pub type JournalError = in_use | other_setup | damaged(json.Error) | disk(io.Error)

pub JournalError is Shown {
  fn text(self) -> LogLine {
    match self {
      :in_use => "another run is using the journal"
      :other_setup => "the journal is for other magnets or another setup, so name a new folder"
      :damaged(e) => "the journal is damaged: {e}"
      :disk(e) => "can't use the journal: {e}"
    }
  }
}

const file_name = "restore.json"

// Opens a journal's folder, if there is one, just to read it.
pub fn find(path: Path) -> io.Folder? {
  io.Folder.open_to_read(path) catch e {
    if e.reason is :missing { return none }
    fail JournalError.disk(e)
  }
}

// Returns the restore of these groups that an earlier run began, if any did.
pub fn load(folder: read io.Folder?, groups: [Goals]) -> Restore? {
  claim if succeeds and result is some(job) { job.groups.map(group => group.goals) == groups }

  contents = (try folder).read(file_name) catch e {
    if e.reason is :missing { return none }
    fail JournalError.disk(e)
  }

  job = json.decode_saved<Restore>(contents) catch e { fail JournalError.damaged(e) }
  if job.groups.map(group => group.goals) != groups { fail JournalError.other_setup }
  job
}

// The right to save in a folder, which one run has at a time. The folder is held open, so it's the
// same one even if it's moved. `kept` is what this run last saved.
pub type Journal { pub readonly folder: io.Folder, _lock: io.Lock, kept: Restore? }

pub fn open(path: Path) -> Journal {
  claim if succeeds { result.kept is none }

  folder = io.Folder.open_or_create(path) catch e { fail JournalError.disk(e) }
  lock = folder.lock(0s) catch e {
    fail if e.reason is :busy { JournalError.in_use } else { JournalError.disk(e) }
  }

  Journal { folder, _lock: lock, kept: none }
}

// Makes the state durable, and returns whether it was news.
pub fn Journal.keep(edit self, job: Restore) -> Bool {
  claim if succeeds { @kept == job }
  claim if @kept != old @kept { io.Folder.save returned _ }
  claim before io.Folder.save(_, _, contents) { contents == json.encode(job).bytes }

  if @kept is some(last) and last == job { return false }

  @folder.save(file_name, json.encode(job)) catch e { fail JournalError.disk(e) }
  @kept = job
  true
}
