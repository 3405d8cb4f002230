// The file that a plan is kept in.
import file_changes { Snapshot }
import io
import json
import ./drain { Drain }
import ./plan { Plan }

pub type PlanFile {
  // What the file held when it was last read or written here.
  snapshot: Frozen<Snapshot>,
  // What the last save was writing, if it failed. It may have replaced the file even so.
  unconfirmed: Frozen<Snapshot>? = none,
}

// A missing file is an empty plan, but a damaged one is refused, so that it isn't saved over.
pub fn open(path: Path) -> (PlanFile, Drain) {
  snapshot = file_changes.snapshot(path)
  plan = if snapshot.bytes is some(bytes) { json.decode_saved<Plan>(bytes) } else { Plan.new() }
  plan.sizes.check_slopes()
  (PlanFile { snapshot: Frozen.of(snapshot) }, Drain.of(plan))
}

pub fn contents(plan: Plan) -> Text { json.pretty(json.encode(plan)) }

// Fails if something else has changed the file, such as a second copy of this program.
pub fn PlanFile.save(edit self, path: Path, plan: Plan) {
  claim never uses files except [files.read, Snapshot.replace_if_unchanged]
  claim if succeeds { Snapshot.replace_if_unchanged returned _ }

  if @unconfirmed is some(tried) and file_changes.snapshot(path).bytes == tried.bytes {
    @snapshot = tried
  }

  bytes = "{contents(plan)}\n".into_bytes()
  written = Frozen.of(Snapshot { bytes })
  @unconfirmed = written
  @snapshot.replace_if_unchanged(path, bytes)
  (@snapshot, @unconfirmed) = (written, none)
}

// Fails unless the file still holds what was last saved.
pub fn PlanFile.check(self, path: Path) {
  claim never uses files except [files.read]
  claim if succeeds {
    last file_changes.snapshot returned found and found.bytes == @snapshot.bytes
  }

  if file_changes.snapshot(path).bytes != @snapshot.bytes { fail io.error(path, :changed) }
}

// The file's name, without its folder or its extension.
pub fn stem(path: Str) -> Str {
  (whole, after_folder) = path.cut_last('/')
  (after_folder else whole).trim_suffix(".json")
}
