part of record

// Before the last run's end an entry is final. After it, it's untouched, and its run is still
// ahead.
spec fn is_read_so_far(
  entry: Stored,
  runs: [u8],
  header: Header,
  at: Int,
  last_end: (Int, Int),
  band: Int,
  index: Int,
) -> Bool {
  found = format.find_run(runs, header.search(), band, index)
  if band < last_end.0 or (band == last_end.0 and index < last_end.1) {
    return is_stored(entry, runs, found, index)
  }

  rest = format.Search { ..header.search(), at, end_band: last_end.0, end_index: last_end.1 }
  entry is :damaged and found == format.find_run(runs, rest, band, index)
}

proof fn rebuilds_the_level(
  runs: [u8],
  header: Header,
  band: Int,
  entries: [Stored],
  levels: [Level?],
  index: Int,
) {
  require is_stored_band(entries, runs, header, band)
  require levels.size == entries.size, 0 <= index < levels.size
  require every at in 0..entries.size { is_rebuilt(entries, levels, at) }
  decreases index
  claim is_level(levels[index], format.find_level(runs, header.search(), band, index))

  if index > 0 {
    rebuilds_the_level(runs, header, band, entries, levels, index - 1)
    finds_the_same_run(runs, header.search(), band, index, index - 1)
  }
}

// Runs that count never overlap, so a difference is added to a level of its own run.
proof fn finds_the_same_run(runs: [u8], search: format.Search, band: Int, index: Int, other: Int) {
  decreases runs.size - search.at
  claim if format.find_run(runs, search, band, index) is some(at)
      and format.first_run(runs[at..]) is some(run)
      and run.covers(band, other) {
    format.find_run(runs, search, band, other) == at
  }

  if not (0 <= search.at < runs.size) { return }
  if format.first_run(runs[search.at..]) is some(run) and search.accepts(run) {
    finds_the_same_run(runs, search.after(runs, run), band, index, other)
  } else {
    finds_the_same_run(runs, format.Search { ..search, at: search.at + 1 }, band, index, other)
  }
}

proof fn finds_a_source(file: [u8], band: Int, index: Int) {
  claim if format.level_at(file, band, index) is some(level) {
    any at in 0..file.size { is_source(file[at..], band, index, level) }
  }

  start = format.header_size(file)
  search = format.search_for(format.band_count(file), format.length(file))
  if start <= file.size and format.find_run(file[start..], search, band, index) is some(at) {
    adds_up_the_steps(file[start + at..], band, index)
  }
}

proof fn adds_up_the_steps(bytes: [u8], band: Int, index: Int) {
  require format.first_run(bytes) is some(run) and run.covers(band, index)
  decreases index
  claim if format.level_in_run(bytes, index) is some(level) { is_source(bytes, band, index, level) }

  if format.first_run(bytes) is some(run) and index > run.index {
    adds_up_the_steps(bytes, band, index - 1)
  }
}
