// Finds the best place on the route for a day that's been set aside.
import ./proofread { proofread }
import ./tour { Tour }

// The position that leaves the fewest flags, and among those the fewest rewrites.
pub fn best_position(tour: Tour, id: Int) -> Size {
  List
      .filled_by(tour.days.size + 1, position => position)
      .min_by(position => upset(copy tour, id, position))
    else panic("there's always at least one position")
}

fn upset(take tour: Tour, id: Int, position: Size) -> (Int, Int) {
  tour.move(id, :route, position)
  proofs = proofread(tour)
  (proofs.sum(proof => proof.flag_count()), proofs.sum(proof => proof.rewrite_count()))
}
