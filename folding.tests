test "the shortest period is the one that trying every distance finds" {
  for size in 1..=10 {
    for bits in 0..1 << size {
      ids = List<Size>.filled_by(size, at => (bits >> at) & 1)
      var period = 1
      while ids[period..] != ids[..size - period] { period += 1 }
      expect shortest_period(ids) == period
    }
  }
}
