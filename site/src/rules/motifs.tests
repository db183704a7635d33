test motif_for {
  5  => :tumblers
  6  => :dolphins
  7  => :somersault
  8  => :bull_leap
  10 => :bull_leap
}
