// Finds the slips in a handset's links that would silently change its results.
import ./handset { Handset }

pub type Slip = self_link(Size)

pub fn check(handset: Handset) {
  for i, link in handset.links {
    if link.from == link.to { fail Slip.self_link(i) }
  }
}
