// Keeps a plan and its history in one file in a folder. A change replaces that file atomically
// while it holds the folder's lock, so writers take turns and readers never have to wait.
import bytes { Bytes }
import crc
import io
import ./plan { Plan }
import ./rules

// The history has a line for each change, oldest first.
pub data Snapshot { plan: Plan = Plan.empty(), history: List<Text> = [] }

Snapshot is Bytes { is_saved = true }

pub fn Snapshot.revision(self) -> Size { @history.size }

pub table Problem | message: Str {
  no_plan         | "has no plan, so make one with init"
  has_plan        | "already has a plan"
  damaged         | "has a plan file that is damaged"
  unknown_format  | "has a plan that a newer version of this program wrote"
}

// The file is this signature, the encoded snapshot, and a CRC-32C of both.
const signature = "feedplan"
const checksum_size = 4

fn encode(snapshot: Snapshot) -> List<u8> {
  var file = copy signature.bytes
  bytes.encode_to(snapshot, edit file)
  file.put_le32(crc.crc32c(0, file))
  file
}

fn decode(file: [u8]) -> Snapshot {
  checked = file.slice(0, file.size - checksum_size) else fail Problem.damaged
  if file.le32(checked.size) != crc.crc32c(0, checked) { fail Problem.damaged }
  encoded = checked.strip_prefix(signature) else fail Problem.damaged
  bytes.try_decode<Snapshot>(encoded) else fail Problem.unknown_format
}

fn plan_file(folder: Path) -> Path { "{folder}/plan" }

pub fn create(folder: Path) {
  io.make_folders(folder)
  io.save_new(plan_file(folder), encode(Snapshot {})) catch io.Error { reason: :exists, .. } {
    fail Problem.has_plan
  }
}

pub fn load(folder: Path) -> Snapshot {
  claim if succeeds {
    any io.read(path, _) returned file { path == plan_file(folder) and result == decode(file) }
  }

  file = io.read(plan_file(folder)) catch io.Error { reason: :missing, .. } { fail Problem.no_plan }
  decode(file)
}

fn save(folder: Path, snapshot: Snapshot) {
  proved require rules.keeps_rules(snapshot.plan)
  claim before io.save(path, file, _) { path == plan_file(folder) and file == encode(snapshot) }
  claim if succeeds { io.save returned _ }

  io.save(plan_file(folder), encode(snapshot))
}

pub type Outcome = committed(revision: Size) | unchanged(revision: Size)

// Every change to a plan goes through here. `make` gets the latest plan and its revision, changes
// the plan, and returns a line for the history.
pub fn change<E>(folder: Path, make: fn(edit Plan, Size) -> Text fails E) -> Outcome {
  _lock = io.lock("{folder}/") catch io.Error { reason: :missing, .. } { fail Problem.no_plan }
  before = load(folder)
  var plan = copy before.plan
  summary = make(edit plan, before.revision())
  if plan == before.plan {
    // This may repeat a command that was killed just before its change became durable.
    io.sync(folder)
    return :unchanged(before.revision())
  }

  rules.verify(plan)
  after = Snapshot { plan, history: before.history + [summary] }
  save(folder, after)
  :committed(after.revision())
}
