// Why it makes no difference which way round a band was strung.
import ../band { Band }
import ../flick { flick, pushes_of }
import ../grid { Hole }
import ../shape { is_strung }
import ../strands { turned_back }

// A bead in any hole is flicked the same way by a band, and by the same band strung backward.
pub proof fn flicks_alike_both_ways(band: Band, back: Band, pegs: [Hole], bead: Hole) {
  require is_strung(band.wraps, pegs) and is_strung(back.wraps, pegs)
  require back.wraps == turned_back(band.wraps)
  claim flick(bead, pushes_of(back.snap(pegs).slips), pegs)
    == flick(bead, pushes_of(band.snap(pegs).slips), pegs)
}
