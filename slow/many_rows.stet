// Restarts servers that are full of empty voyages, and of files of one line. That takes too many
// requests for the gate. Run it as large_memory.stet says.
import ../test/filling { File, check_full_server }

fn main() {
  check_full_server("empty voyages", 128, [], at_least: 1)

  files = List.filled_by(200, i => File {
    kind: "tally",
    name: i.zero_pad(100),
    text: "container,packages\nC1,{i}\n",
  })

  check_full_server("small files", 128, files, at_least: 1)
}
