// Why a trail is its chunk's share of a run.
part of chunks

spec fn share_start(at: Int, run: [Sighting], library: Index) -> Int {
  if any k, each in run { k < at and library.is_seed(each) } { at } else { 0 }
}

proof fn share_is_owned(trail: [Sighting], at: Int, run: [Sighting], library: Index, chunk: Chunk) {
  require 0 <= at < run.size
    and runs.is_in_order(run)
    and library.is_seed(run[at])
    and chunk.has(run[at])
  require is_first_seed(at, run, library, chunk)
  require at < share_start(at, run, library) + trail.size <= run.size
  require every k in 0..trail.size { trail[k] == run[share_start(at, run, library) + k] }
  require every each in trail {
    if library.is_seed(each) { chunk.has(each) }
  }

  require if run.get(share_start(at, run, library) + trail.size) is some(next) {
    library.is_seed(next) and next.window >= chunk.end
  }

  claim every k in 0..run.size { trail.has(run[k]) == chunk.has(run[owner(k, run, library)]) }
}
