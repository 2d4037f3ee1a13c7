// Why the detector's running sums are the energy in its windows.
part of detector

// What one more motion does to the energy of the ticks `first..end`, which come before it.
proof fn energy_slides(before: Track, motion: Motion, first: Int, end: Int) {
  require first <= end <= motion.tick

  spec after = before.with_entry(motion.tick, motion.level)
  claim total_energy(after, first, end) == total_energy(before, first, end)
  claim total_energy(after, first, end + 1)
    == total_energy(before, first, end) + energy_at(after, end)
  claim total_energy(after, first + 1, end + 1)
    == total_energy(after, first, end + 1) - energy_at(after, first)
}
