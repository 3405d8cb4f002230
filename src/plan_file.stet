// The file that a plan is kept in.
import file_changes { Snapshot }
import json
import ./drain { Drain }
import ./plan { Plan }

// What the file held when it was last read or written here.
pub type PlanFile { snapshot: Frozen<Snapshot> }

// A missing file is an empty plan, but a damaged one is refused, so that it isn't saved over.
pub fn open(path: Path) -> (PlanFile, Drain) {
  snapshot = file_changes.snapshot(path)
  plan = if snapshot.bytes is some(bytes) { json.decode_saved<Plan>(bytes) } else { Plan.new() }
  (PlanFile { snapshot: Frozen.of(snapshot) }, Drain.of(plan))
}

pub fn contents(plan: Plan) -> Text { json.pretty(json.encode(plan)) }

// Fails if something else has changed the file, such as a second copy of this program.
pub fn PlanFile.save(edit self, path: Path, plan: Plan) {
  claim never uses files except [Snapshot.replace_if_unchanged]
  claim if succeeds { Snapshot.replace_if_unchanged returned _ }

  bytes = "{contents(plan)}\n".into_bytes()
  @snapshot.replace_if_unchanged(path, bytes)
  @snapshot = Frozen.of(Snapshot { bytes })
}

// The file's name, without its folder or its extension.
pub fn stem(path: Str) -> Str {
  (whole, after_folder) = path.cut_last('/')
  (after_folder else whole).trim_suffix(".json")
}
