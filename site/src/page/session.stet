// The tour that's open.
import ../rules/proofread { proofread }
import ../sample { sample_tour }

pub var tour = sample_tour()
pub live proofs = proofread(@tour)
