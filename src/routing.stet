// Decides where each stomp sends its tile.
//
// A worker needs a fresh tile before every stomp but his last, so that he's never spotless out of
// turn, and every stomp throws one. So routing is an assignment of tiles to stomps, around the
// loop. A tile has the number of the stomp that throws it. A stomp that's assigned its own tile
// neither needs one nor throws one, and is sat out.
//
// stomps.stet says which tiles could supply each stomp, and there are two solvers to choose among
// them. Both sit out as few stomps as can be.
// - The market, in assignment.stet, goes first. It also finds the handsomest throws, but on a few
//   large casts that would take minutes, so it gives up after a fixed number of steps.
// - If it does, supply.stet finishes the job quickly, with no regard to looks.
import random
import ./assignment { Market, Offer }
import ./programme { Programme, is_within_limit, old_stain_flight }
import ./stomps { Choices, Stomps, sitting_out_cost }
import ./supply { Need }

// This is a few seconds of the market's searching, and enough for the largest casts that keep a
// steady pace. Where tiles are short or spare for long stretches, it could otherwise take minutes.
const usual_patience = 2_000_000

// `stomp` is a beat of the first loop, and `flight` is how many beats later the tile lands.
pub data Throw { from: Int, to: Int, stomp: Int, flight: Int }

pub fn Throw.lands(self) -> Int { @stomp + @flight }

pub data Throws { old_stain: List<Throw>, others: List<Throw> }

// A tile that might be had, and how much others want it.
data Spare { tile: Size, surcharge: Int }

fn is_less_wanted(a: Spare, b: Spare) -> Bool { a.surcharge < b.surcharge }

// Offers each stomp the least wanted tiles of its whole pile, if that might save somebody from
// sitting out. Offering the whole pile from the start would do the same, but is ten times slower
// for 40 workers.
//
// A stomp is offered no more than its quota, and leaves the rest for the others in its spell. Each
// offer raises the quota, so that one that has thousands to try needs only a few calls.
fn late_offers(
  stomps: Stomps,
  needs: [Need],
  market: Market,
  edit quotas: List<Int>,
) -> Map<Size, List<Offer>> {
  var spares = Heap<Spare>(), late = Map<Size, List<Offer>>()
  for stomp, need in needs {
    if not need.has_leftovers { spares = Heap<Spare>() }
    for tile in need.arrivals {
      spares.push(Spare { tile, surcharge: market.surcharge(tile) }, is_less_wanted)
    }

    quota = quotas[stomp]
    for _ in 0..quota {
      offer = stomps.offer(spares.peek()?.tile else break, stomps.all[stomp])
      if not market.would_tempt(stomp, offer, margin: sitting_out_cost / 2) { break }
      spares.pop(is_less_wanted)
      late.get_or_insert(stomp, []).push(offer)
      quotas[stomp] += 1
    }
  }

  late
}

fn is_anyone_sitting_out(tiles: [Size]) -> Bool {
  for stomp, tile in tiles {
    if tile == stomp { return true }
  }

  false
}

// Returns each stomp's tile.
fn assign(stomps: Stomps, patience: Int, edit rng: random.Rng) -> List<Size> {
  choices = stomps.choices(edit rng)
  Choices { needs, first_offers } = take choices
  var market = Market(first_offers, patience), quotas = List.filled(needs.size, 1)
  while market.tiles() is some(tiles) {
    if not is_anyone_sitting_out(tiles) { return tiles }
    late = late_offers(stomps, needs, market, edit quotas)
    if late.is_empty() { return tiles }
    market.spend_patience(needs.size)  // Finding those took a look at every stomp.
    market.add_offers(late)
  }

  supply.complete(needs, market.tiles_so_far())
}

// There's always a way: if every plain stomp is sat out, then each worker's last stomp supplies
// the toss that follows it, and the programme has left time for that.
pub fn route(programme: Programme, edit rng: random.Rng, patience: Int = usual_patience) -> Throws {
  proved require is_within_limit(programme.rhythms.size, programme.beats)

  stomps = Stomps.of(programme, edit rng)
  var throws = Throws { old_stain: [], others: [] }
  for stomp, tile in assign(stomps, patience, edit rng) {
    if tile == stomp { continue }
    from = stomps.all[tile]
    to = stomps.all[stomp]
    throw = Throw { from: from.worker, to: to.worker, stomp: from.beat, flight: old_stain_flight }
    if from.role is :toss {
      throws.old_stain.push(throw)
    } else {
      throws.others.push(Throw { ..throw, flight: stomps.flight(tile, to) })
    }
  }

  throws
}
