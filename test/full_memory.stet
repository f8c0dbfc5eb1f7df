// Restarts a server that's full of usual voyages. slow/large_memory.stet does so with more memory.
import ./filling { check_full_server, usual }

fn main() {
  check_full_server(
    "manifests and tallies",
    512,
    [usual("manifest"), usual("tally")],
    at_least: 107,
  )
  check_full_server("tallies", 512, [usual("tally")], at_least: 107)
}
