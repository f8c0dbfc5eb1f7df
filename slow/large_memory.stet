// Restarts a full server of 2 GiB and one of 4 GiB, which takes too long for the gate. After
// `stet build`, run this in an empty folder:
//
//     PROGRAM=$PROJECT/tmp/main PORT=8081 URL=http://127.0.0.1:8081 stet run $PROJECT/slow/large_memory.stet
import ../test/filling { check_full_server, usual }

fn main() {
  files = [usual("manifest"), usual("tally")]
  check_full_server("manifests and tallies", 2_048, files, at_least: 429)
  check_full_server("manifests and tallies", 4_096, files, at_least: 858)
}
