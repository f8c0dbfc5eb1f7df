// Estimates how much memory a voyage takes once it's reconciled, whether or not it has been yet.
//
// The sizes were measured on the built server, before and after a restart, and
// test/memory_shapes.stet fails if they become too low or too high. Withdrawing a file never raises
// an estimate, so that's safe on a full server.
import ./bills { Fix }
import ./formats { Contents }

// These cover the rows and their keys, with the longest names.
const voyage_bytes = 2_000
const file_bytes = 1_200

// These leave out the texts.
const manifest_line_bytes = 56
const tally_line_bytes = 32
const correction_line_bytes = 88
const finding_bytes = 168

const amendment_entry_bytes = 150

// README.md allows this much for an entry. Most take less, which leaves room for large reports.
const min_entry_bytes = 500

pub type Footprint {
  bytes: Int,
  pub readonly paperwork_entries: Int = 0,  // LINE_ENTRIES limits these.

  // Each container that the report may have, and whether it may be on a bill. That's whatever the
  // corrections and amendments do, since they may be withdrawn.
  containers: Map<Text, Bool> = Map(),
  longest_bill: Int = 0,
}

pub fn Footprint.new(files: Int) -> Footprint {
  Footprint { bytes: voyage_bytes + files * file_bytes }
}

// Adds what one of the files says.
pub fn Footprint.add(edit self, contents: Contents) {
  if contents is not :tally(_) { @paperwork_entries += contents.entries() }
  match contents {
    :manifest(lines) => {
      @bytes += list_bytes(lines.size, manifest_line_bytes)
      for cargo in lines {
        @add_listed(cargo.container)
        @add_bill(cargo.original)
      }
    }
    :tally(lines) => {
      @bytes += list_bytes(lines.size, tally_line_bytes)
      for line in lines {
        @bytes += text_bytes(line.container.size)
        _ = @containers.get_or_insert(line.container, false)
      }
    }
    :correction(correction) => {
      @bytes += list_bytes(correction.fixes.size, correction_line_bytes)
      for fix in correction.fixes { @add_fix(fix) }
    }
    :amendment(steps) => {
      @bytes += contents.entries() * amendment_entry_bytes
      for step in steps {
        match step {
          :merge(merge) => @note_bill(merge.into)
          :split(split) => for part in split.into { @note_bill(part.bill) }
        }
      }
    }
  }
}

pub fn Footprint.total(self) -> Int {
  var bytes = @bytes
  for container, is_listed in @containers {
    bytes += finding_bytes + text_bytes(container.size)
    if is_listed { bytes += 2 * text_bytes(@longest_bill) }  // its final and its original bill
  }

  max(bytes, @paperwork_entries * min_entry_bytes)
}

// The footprint of a voyage that has only this file.
pub fn alone(contents: Contents) -> Int {
  var footprint = Footprint(files: 1)
  footprint.add(contents)
  footprint.total()
}

fn Footprint.add_fix(edit self, fix: Fix) {
  @bytes += text_bytes(fix.reason.size)
  match fix.effect {
    :add(bill, _) => {
      @add_listed(fix.container)
      @add_bill(bill)
    }
    :renumber(number) => {
      @bytes += text_bytes(fix.container.size)
      @add_listed(number)
    }
    :strike | :recount(_) => @bytes += text_bytes(fix.container.size)
  }
}

fn Footprint.add_listed(edit self, container: Str) {
  @bytes += text_bytes(container.size)
  @containers[container] = true
}

fn Footprint.add_bill(edit self, bill: Str) {
  @bytes += text_bytes(bill.size)
  @note_bill(bill)
}

fn Footprint.note_bill(edit self, bill: Str) { @longest_bill = max(@longest_bill, bill.size) }

// The allocator rounds every size up.
fn text_bytes(size: Int) -> Int { (size + size / 8).round_up(16) }

fn list_bytes(items: Int, item_bytes: Int) -> Int {
  if items <= 32_000 { return items * item_bytes * 4 / 3 }

  // A longer list is read back by doubling it.
  var capacity = 1
  while capacity < items { capacity *= 2 }
  capacity * item_bytes * 9 / 8
}
