import io
import system { FakeDisk }
import ./sketch { fork, main_at, spot_at, straight, with_size }
import ./units { metres }

with Fs, Disk, FileInfo, FileControl = FakeDisk.new()

test "a plan is the same when it's opened again" {
  var file = open("plan.json").0
  file.save("plan.json", fork())
  plan = Plan { ..fork(), mains: [main_at("W1", 30, -0.001)], spots: [spot_at("G1", 5, 99)] }
  file.save("plan.json", plan)
  expect open("plan.json").1.plan == plan
}

test "all that any plan holds is read back" (plan: Plan) {
  expect json.decode_saved<Plan>(contents(plan)) == plan
}

test "a mark needs no pipe if its file is too old to say" {
  plan = Plan { ..fork(), mains: [main_at("W1", 30, 98)], spots: [spot_at("G1", -50, 99)] }
  older = json.encode(plan).replace(`,"needs_pipe":false`, "")
  io.save("plan.json", older)
  expect not older.contains("needs_pipe") and open("plan.json").1.plan == plan
}

test "a change that someone else saved isn't overwritten" {
  var mine = open("plan.json").0, theirs = open("plan.json").0
  theirs.save("plan.json", fork())
  expect mine.save("plan.json", Plan.new()) fails io.Error { reason: :changed, .. }
  expect open("plan.json").1.plan == fork()
}

test "a save that failed after it had replaced the file can be tried again" {
  var file = open("plan.json").0
  Fs.syncs_before_failure = 1  // The file is synced, and its folder isn't.
  expect file.save("plan.json", fork()) fails io.Error { .. }
  expect open("plan.json").1.plan == fork()

  Fs.syncs_before_failure = none
  file.save("plan.json", Plan.new())
  expect open("plan.json").1.plan == Plan.new()
}

// How many calls to the disk work before one fails. A whole save makes fewer than the most.
type GoodCalls = Int where 0 <= it <= 40

test "after any failed saves, only someone else's change stops the next" (faults: List<GoodCalls>) {
  var file = open("plan.json").0
  for index, good_calls in faults.first_items(5) {
    Fs.failing_calls = [good_calls]
    file.save("plan.json", Plan { ..Plan.new(), cover: metres(index) }) catch _ {}
  }

  Fs.failing_calls = []
  if each(false, true) {
    io.save("plan.json", contents(straight()))
    expect file.save("plan.json", fork()) fails io.Error { reason: :changed, .. }
    expect file.save("plan.json", fork()) fails io.Error { reason: :changed, .. }
    expect open("plan.json").1.plan == straight()
  } else {
    file.save("plan.json", fork())
    expect open("plan.json").1.plan == fork()
  }
}

test "a file that was edited into nonsense is refused" {
  (good, bad) = each(
    (`"cover"`, `"covers"`),
    (`"diameter":375`, `"diameter":300`),
    (`"min_slope":0.440`, `"min_slope":0`),
    (`"inlet":50.0`, `"inlet":-50.0`),
  )
  io.save("plan.json", json.encode(fork()).replace(good, bad))
  expect open("plan.json") fails json.Error { .. }
}

test "a file with a greatest slope that's below the least is refused" {
  io.save("plan.json", json.encode(fork()).replace(`"max_slope":11.000`, `"max_slope":0.439`))
  expect open("plan.json") fails :slopes_reversed
  io.save("plan.json", json.encode(fork()).replace(`"max_slope":11.000`, `"max_slope":0.44`))
  expect open("plan.json").1.plan.sizes.rows[0].max_slope == 0.44
}

test "a file may set a size only from its table, and only for a pipe" {
  io.save("plan.json", contents(with_size(fork(), "I1", 450)))
  expect open("plan.json").1.plan == with_size(fork(), "I1", 450)
  io.save("plan.json", contents(with_size(fork(), "I1", 400)))
  expect open("plan.json") fails :unknown_size("I1", 400)
  io.save("plan.json", contents(with_size(fork(), "O1", 450)))
  expect open("plan.json") fails :size_without_pipe("O1")
}

test "a file whose pipes run in a circle is refused" {
  io.save("plan.json", json.encode(fork()).replace(`"drains_to":"O1"`, `"drains_to":"I1"`))
  expect open("plan.json") fails :circle("M1")
}

expect stem("jobs/elm.json") == "elm"
expect stem("elm.v2") == "elm.v2"
