// Restarts servers that are full of empty or small voyages, and of files of one line. That takes
// too many requests for the gate. Run it as large_memory.stet says.
import ../test/built { bill, container, sheet_of }
import ../test/filling { File, advised, check_full_server }

fn main() {
  check_full_server("empty voyages", 128, [], at_least: 1)

  text = sheet_of("bill,container,packages", 100, i => "{bill(i)},{container(i)},1")
  small = [File { kind: "manifest", text }, File { kind: "tally", text }]
  check_full_server("small voyages", 256, small, at_least: advised(256) / 100)

  files = List.filled_by(200, i => File {
    kind: "tally",
    name: i.zero_pad(100),
    text: "container,packages\nC1,{i}\n",
  })

  check_full_server("small files", 128, files, at_least: 1)
}
