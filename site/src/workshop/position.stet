// A position from the middle of a game, as a draft.
//
// Play can leave a band as no draft may have it. So this makes the nearest draft that's allowed,
// and reports each way in which that isn't the position.
import ../rules/band { Band }
import ../rules/board { Board, first_repeat }
import ../rules/grid { length_unit }
import ../rules/listing { match_either_way, turned_back }
import ./draft { Draft }
import ./layout { Layout, Loop, least_limit, most_slack }

// A band that's hanging on one peg, or doubled round a peg, is left out. The others are named by
// their places in the draft.
pub type Difference = hanging | doubled | restrung(band: Int) | lowered_limit(band: Int)

pub data Copied { draft: Draft, differences: List<Difference> }

// The position has to come from a puzzle or a draft, so that it has no more pieces than are
// allowed.
pub fn as_draft(position: Board) -> Copied {
  claim result.draft.title == "" and result.draft.win is none
  claim is_permutation(result.draft.board.pegs, position.pegs)
    and is_permutation(result.draft.board.beads, position.beads)
    and is_permutation(result.draft.board.cups, position.cups)

  // No band is lost or changed without the maker being told.
  claim if result.differences.is_empty() {
    are_same(position.bands.filter(band => not band.wraps.is_empty()), result.draft.board.bands)
  }

  var kept = List<Band>(), differences = List<Difference>()
  for at, band in position.bands {
    invariant if differences.is_empty() {
      kept == position.bands[..at].filter(other => not other.wraps.is_empty())
    }

    if band.wraps.is_empty() { continue }
    if band.wraps.size == 1 {
      differences.push(:hanging)
    } else if first_repeat(band.wraps.map(wrap => wrap.peg)) is not none {
      differences.push(:doubled)
    } else {
      kept.push(band)
    }
  }

  layout = Layout { ..Layout.of(position), loops: kept.map(band => nearest_loop(band)) }
  draft = Draft(layout) catch _ { panic("those bands can be strung on the standing pegs") }
  for index, band in draft.board.bands {
    invariant if differences.is_empty() {
      kept == position.bands.filter(other => not other.wraps.is_empty())
        and are_same(kept[..index], draft.board.bands[..index])
    }

    if not match_either_way(kept[index].wraps, band.wraps) { differences.push(:restrung(index)) }
    if band.limit != kept[index].limit { differences.push(:lowered_limit(index)) }
  }

  Copied { draft, differences }
}

spec fn are_same(bands: [Band], copies: [Band]) -> Bool {
  copies.size == bands.size and every i, band in bands {
    copies[i].limit == band.limit
      and (copies[i].wraps == band.wraps or copies[i].wraps == turned_back(band.wraps))
  }
}

// A band is strung with the pegs that it runs straight past on its right. So one that has them on
// its left is strung the other way round.
fn nearest_loop(band: Band) -> Loop {
  pegs = band.wraps.map(wrap => wrap.peg)
  is_backward = match_either_way(band.wraps, Band.around(pegs.reversed(), 0).wraps)
    and not match_either_way(band.wraps, Band.around(pegs, 0).wraps)

  Loop {
    pegs: if is_backward { pegs.reversed() } else { pegs },
    limit: min(band.limit / length_unit, least_limit(band) + most_slack),
  }
}
