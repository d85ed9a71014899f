// Notices a value that changes while its update counter doesn't. A right counter rules that out.

// A kept value's own bytes, and the count that its counter had on both sides of them.
pub data Stamp { bytes: u64, count: u32 }

pub type Witness {
  pub readonly may_be_torn: Bool = false,
  latest: Stamp? = none,
  pub readonly stamps: ProofOnly<List<Stamp>> = proof_only([]),  // all that it has seen
}
  claim @latest == @stamps.last()
  claim @may_be_torn == any at in 1..@stamps.size {
    @stamps[at - 1].bytes != @stamps[at].bytes and @stamps[at - 1].count == @stamps[at].count
  }

pub fn Witness.new() -> Witness { Witness {} }

pub fn Witness.see(edit self, stamp: Stamp) {
  claim @stamps == old @stamps + [stamp]

  if @latest is some(before) and before.count == stamp.count and before.bytes != stamp.bytes {
    @may_be_torn = true
  }

  @latest = stamp
  @stamps = proof_only(@stamps + [stamp])
}
