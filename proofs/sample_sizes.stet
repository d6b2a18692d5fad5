// What the proofs need to show that a sample which suits each stratum also suits the whole.

part of patchy

proof fn sizes_add_up(sample_sizes: [Int], unit_counts: [Int]) {
  require sample_sizes.size == unit_counts.size
  require every at, size in sample_sizes { 0 <= min(2, unit_counts[at]) <= size <= unit_counts[at] }

  claim 0 <= min(2, unit_counts.sum()) <= sample_sizes.sum() <= unit_counts.sum()

  rest = sample_sizes.size - 1
  if rest >= 0 { sizes_add_up(sample_sizes[..rest], unit_counts[..rest]) }
}
