# Notes

## Open questions about the spec

- **What is "over", as against "unmanifested"?** The spec lists both and defines neither. Here a
  container is *over* if it's manifested, and was tallied more than once or with more packages than
  were declared. It's *unmanifested* if no bill has it. Manifests are taken to list only the cargo
  for this port, so "over" doesn't mean "meant for another port".
- **What about a container that lands with too few packages?** The spec forbids calling it short,
  since it was tallied. It's listed as a fourth kind of discrepancy, `packages_missing`.
- **Can bills share a container, as groupage does?** The spec gives each container exactly one final
  bill, so a manifest that lists a container twice is refused, and a split moves whole containers.
- **Is it a loop if a bill is split or merged into itself?** It's taken to be one. The parts of a
  split all need other numbers. To keep A's number in a merge, merge just B into A.
- **Who makes accounts and keys?** The spec doesn't say. The port's staff do, so that a shipping line
  can't tally its own cargo, or take more turns by signing up twice.

## Rules that must always hold

1. Every container that was tallied is on exactly one final bill, or is reported as unmanifested.
2. Splitting and merging never changes how many containers and packages an original bill declared.
3. A container is called short only if it's manifested and no tally of its voyage has it, even one
   that arrived a moment ago.
4. A chain of amendments that loops is rejected, and changes nothing.
5. No other shipping line sees or changes my voyages. Only my agents write my manifests, and only the
   voyage's terminal writes its tallies.
6. An upload that was acknowledged is kept as it was sent, counts once, and gets reconciled, even
   after a crash.
7. One shipping line's backlog doesn't keep another's voyage waiting behind it.
