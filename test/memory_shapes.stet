// Restarts servers that are full of each kind of row, in the shapes that take the most memory.
// Where README.md's advice on LINE_ENTRIES covers a shape, all that it allows has to fit.
import ./built { amendment_of, bill, container, fix_header, merge_step, sheet_of }
import ./filling { File, advised, check_full_server }

const mebibytes = 256

// One more than a power of two leaves the most spare room in a table that doubles as it grows.
const awkward = 4_097
const large = 32_769

fn manifest(lines: Int, line: fn(Int) -> Text) -> File {
  File { kind: "manifest", text: sheet_of("bill,container,packages", lines, line) }
}

fn tally(lines: Int, number: fn(Int) -> Text) -> File {
  File { kind: "tally", text: sheet_of("container,packages", lines, i => "{number(i)},1") }
}

fn longest(lines: Int) -> File { manifest(lines, i => "{bill(i)},{container(i)},1") }

fn correction(lines: Int, line: fn(Int) -> Text) -> File {
  File { kind: "correction", text: sheet_of(fix_header, lines, line) }
}

// A manifest of one container, and corrections that add the rest, all of which are tallied.
fn added(reason: Str) -> List<File> {
  fixes = correction(awkward - 1, i => "add,{container(i + 1)},{bill(0)},1,,{reason}")
  [longest(1), fixes, tally(awkward, container)]
}

fn amendment(steps: Int, step: fn(Int) -> Text) -> File {
  File { kind: "amendment", text: amendment_of(List.filled_by(steps, step)) }
}

fn check(label: Str, files: [File], at_least: Int = 1) {
  check_full_server(label, mebibytes, files, at_least)
}

fn main() {
  allowed = advised(mebibytes)
  check("longest", [longest(awkward), tally(awkward, container)], allowed / awkward)
  check("short reasons", added("left off the manifest"), allowed / awkward)
  check("long reasons", added("🚢".repeat(100)), advised(mebibytes, 900) / awkward)

  // No container that's tallied is manifested, so the report has twice as many.
  unmanifested = tally(awkward, i => "TGHU{i.zero_pad(7)}")
  check(
    "unmanifested",
    [manifest(awkward, i => "B{i},MSKU{i.zero_pad(7)},1"), unmanifested],
    allowed / awkward,
  )

  // A few entries give every container a longer bill.
  one_bill = manifest(awkward, i => "B,{container(i)},1")
  check("renamed", [one_bill, amendment(1, _ => merge_step("B", bill(0)))], allowed / (awkward + 2))

  // These have next to no report.
  chain = amendment(large / 2 + 1, i => merge_step(bill(i), bill(i + 1)))
  check("merges", [longest(1), chain], allowed / (large + 2))
  check(
    "recounts",
    [longest(1), correction(2 * large, _ => "recount,{container(0)},,1,,x")],
    allowed / (2 * large + 1),
  )
  check("one container", [tally(2 * large, _ => container(0))])
}
