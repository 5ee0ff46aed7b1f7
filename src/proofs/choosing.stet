// Lemmas for choosing.stet.
part of choosing

spec fn is_in_any(stays: [Span], year: Int) -> Bool {
  any stay in stays { stay.has(year) }
}

spec fn years_in_any(stays: [Span], from: Int, to: Int) -> Int {
  range_list(from, to).count(year => is_in_any(stays, year))
}

// Counts on past some years that are in no stay, and then some that are each in one.
proof fn count_run(stays: [Span], start: Int, gap: Int, run: Int, end: Int) {
  require start <= gap <= run <= end
  require every year in gap..run { not is_in_any(stays, year) }
  require every year in run..end { is_in_any(stays, year) }
  claim years_in_any(stays, start, end) == years_in_any(stays, start, gap) + end - run
}
