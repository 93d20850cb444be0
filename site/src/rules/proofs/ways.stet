// Why it makes no difference which way round a band was strung.
import ../band { Band }
import ../flick { flick, pushes_of }
import ../grid { Hole, distance }
import ../listing { as_followed, in_order }
import ../shape { is_loop, is_reversal, is_strung, laps_round, length_of, misses }
import ../wrap { Wrap, laps_the_short_way }

// A bead in any hole is flicked the same way by a band, and by the same band strung backward.
pub proof fn flicks_alike_both_ways(strung: Band, back: Band, pegs: [Hole], bead: Hole) {
  require is_strung(strung.wraps, pegs) and is_strung(back.wraps, pegs)
  require back == strung.turned_back()
  claim if strung.snap(pegs) returns one and back.snap(pegs) returns other {
    flick(bead, pushes_of(one.slips), pegs) == flick(bead, pushes_of(other.slips), pegs)
  }

  snaps_alike(strung, back, pegs)
}

proof fn snaps_alike(strung: Band, back: Band, pegs: [Hole]) {
  require is_strung(strung.wraps, pegs) and is_strung(back.wraps, pegs)
  require back == strung.turned_back()
  claim if strung.snap(pegs) returns one and back.snap(pegs) returns other {
    one.slips == other.slips
  }

  prove is_reversal(strung.wraps, back.wraps)

  // Either both are tight already, or both let go from the same list.
  is_as_tight(back, strung, pegs)
  is_as_tight(strung, back, pegs)
  is_followed_alike(strung, back)
}

proof fn is_as_tight(back: Band, strung: Band, pegs: [Hole]) {
  require is_loop(strung.wraps) and is_reversal(back.wraps, strung.wraps)
  claim if strung.is_tight_on(pegs) { back.is_tight_on(pegs) }

  lies_the_same(back.wraps, strung.wraps)
}

proof fn is_followed_alike(strung: Band, back: Band) {
  require back == strung.turned_back()
  claim if as_followed(strung.wraps) returns one and as_followed(back.wraps) returns other {
    one.0 == other.0
  }

  if as_followed(strung.wraps) returns _ and as_followed(back.wraps) returns _ {
    prove back.turned_back() == strung
    bends_back(back.wraps, strung.wraps)
    prove not (in_order(back.wraps) > in_order(strung.wraps)
      and in_order(strung.wraps) > in_order(back.wraps))
  }
}

// Following a loop the other way changes nothing but the sign of its laps.
pub proof fn lies_the_same(back: [Wrap], wraps: [Wrap]) {
  require is_loop(wraps) and is_reversal(back, wraps)
  claim is_loop(back)
  claim length_of(back) == length_of(wraps) by {
    if wraps.size > 0 { stretch_is_as_long(back, wraps) }
  }

  claim every hole: Hole { laps_round(back, hole) == -laps_round(wraps, hole) } by {
    if wraps.size > 0 { stretch_laps_back(back, wraps, hole) }
  }

  claim every hole: Hole {
    if misses(wraps, hole) { misses(back, hole) }
  } by {
    if misses(wraps, hole) {
      prove every i in 0..wraps.size { not hole.is_between(wraps[i].peg, wraps[i].from) }
    }
  }

  claim every wrap in back {
    any other in wraps {
      other.peg == wrap.peg and other.is_slack() == wrap.is_slack()
    }
  }
}

// Each wrap counts the span that leaves it, so an open stretch has another span at one end.
proof fn stretch_is_as_long(back: [Wrap], wraps: [Wrap]) {
  spec last = wraps.size - 1

  require wraps.size > 0 and is_reversal(back, wraps)
  require every i in 1..wraps.size { wraps[i - 1].leads_to(wraps[i]) }

  claim length_of(back) - distance(wraps[0].from, wraps[0].peg)
    == length_of(wraps) - distance(wraps[last].peg, wraps[last].to)

  prove distance(wraps[0].from, wraps[0].peg) == distance(wraps[0].peg, wraps[0].from)
  if last > 0 { stretch_is_as_long(back[..last], wraps[1..]) }
}

proof fn stretch_laps_back(back: [Wrap], wraps: [Wrap], hole: Hole) {
  spec last = wraps.size - 1

  require wraps.size > 0 and is_reversal(back, wraps)
  require every i in 1..wraps.size { wraps[i - 1].leads_to(wraps[i]) }

  claim laps_round(back, hole) + laps_the_short_way(hole, wraps[0].from, wraps[0].peg)
    == laps_the_short_way(hole, wraps[last].peg, wraps[last].to) - laps_round(wraps, hole)

  prove back == back[..last] + [wraps[0].turned_back()] and wraps == [wraps[0]] + wraps[1..]
  prove laps_the_short_way(hole, wraps[0].from, wraps[0].peg)
    == -laps_the_short_way(hole, wraps[0].peg, wraps[0].from)
  if last > 0 { stretch_laps_back(back[..last], wraps[1..], hole) }
}

proof fn bends_back(back: [Wrap], wraps: [Wrap]) {
  require is_reversal(back, wraps)
  require every wrap in wraps { wrap.half_turns() returns _ }
  require every wrap in back { wrap.half_turns() returns _ }
  claim back.sum(wrap => wrap.half_turns()) == -wraps.sum(wrap => wrap.half_turns())

  if wraps.size > 0 {
    prove back[back.size - 1].half_turns() == -wraps[0].half_turns()
    bends_back(back[..back.size - 1], wraps[1..])
  }
}
