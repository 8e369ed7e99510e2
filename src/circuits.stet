// Strings throws together into the closed circuits that single tiles follow.
import ./programme { Programme }
import ./routing { Throw, Throws }

pub type Dirt = wine | olive | soot

// A tile makes each throw in turn, and then starts again. The stomps are counted on past the end of
// the loop. If the circuit takes several loops, that many tiles travel it, one loop apart.
pub data Circuit { dirt: Dirt, loops: Int, throws: List<Throw> }

// Returns when the tile that arrives by this throw is stomped out again.
pub fn Circuit.leaves_after(self, index: Int, beats: Int) -> Int {
  if @throws.get(index + 1) is some(next) { next.stomp } else { @throws[0].stomp + @loops * beats }
}

// A throw's arrival in a tub or its departure from one. The time is counted from the beat when the
// tub is empty.
data Visit { time: Int, throw: Size }
data Tub { arrivals: List<Visit> = [], departures: List<Visit> = [] }

fn tubs_of(programme: Programme, throws: [Throw]) -> List<Tub> {
  empty_at = programme.empty_tub_beats()
  var tubs = List.filled(programme.rhythms.size, Tub {})
  for index, throw in throws {
    lands = programme.wrap(throw.lands() - empty_at[throw.to])
    leaves = programme.wrap(throw.stomp - empty_at[throw.from])
    tubs[throw.to].arrivals.push(Visit { time: lands, throw: index })
    tubs[throw.from].departures.push(Visit { time: leaves, throw: index })
  }

  for edit tub in tubs {
    tub.arrivals.sort_by(visit => visit.time)
    tub.departures.sort_by(visit => visit.time)
  }

  tubs
}

// Returns the throws that follow one another from `start` until it comes round again.
fn cycle_from(next: [Visit], start: Size) -> List<Size> {
  var cycle: List<Size> = [start], at = next[start].throw
  while at != start {
    cycle.push(at)
    at = next[at].throw
  }

  cycle
}

// Returns the cycles of throws. A cycle has one kind of dirt, so they're made short and many.
fn cycles(programme: Programme, throws: [Throw]) -> List<List<Size>> {
  tubs = tubs_of(programme, throws)

  // To begin with, tiles leave each tub in the order that they came.
  var next = List.filled(throws.size, Visit { time: 0, throw: 0 })
  for tub in tubs {
    for index, arrival in tub.arrivals { next[arrival.throw] = tub.departures[index] }
  }

  // Each throw is labeled with one of the throws in its cycle.
  var labels = List<Size?>.filled(throws.size, none)
  for start in 0..throws.size {
    if labels[start] is none { label_cycle(edit labels, next, start) }
  }

  // If two tiles of one cycle share a tub, then swapping their ways out cuts the cycle in two.
  for tub in tubs {
    for index, earlier in tub.arrivals {
      for later in tub.arrivals[index + 1..] {
        if later.time >= next[earlier.throw].time { break }
        if labels[earlier.throw] != labels[later.throw] { continue }
        next.swap(earlier.throw, later.throw)
        label_cycle(edit labels, next, earlier.throw)
        label_cycle(edit labels, next, later.throw)
      }
    }
  }

  var found = List<List<Size>>()
  for start in 0..throws.size {
    if labels[start] == start { found.push(cycle_from(next, start)) }
  }

  found
}

fn label_cycle(edit labels: List<Size?>, next: [Visit], start: Size) {
  for throw in cycle_from(next, start) { labels[throw] = start }
}

// A circuit that has yet to be given its kind of dirt.
data Lap { loops: Int, throws: List<Throw> }

// Each throw of the cycle is made at its first chance after the one before has landed.
fn unroll(programme: Programme, throws: [Throw], cycle: [Size]) -> Lap {
  first = throws[cycle[0]].stomp
  var unrolled = List<Throw>(), now = first
  for index in cycle {
    throw = Throw { ..throws[index], stomp: now + programme.wrap(throws[index].stomp - now) }
    unrolled.push(throw)
    now = throw.lands()
  }

  Lap { loops: (now - first).ceil_div(programme.beats), throws: unrolled }
}

pub fn of_old_stain(throws: Throws) -> Circuit {
  Circuit { dirt: :wine, loops: 1, throws: throws.old_stain }
}

// Gives each kind of dirt about the same number of tiles.
pub fn of_others(programme: Programme, throws: Throws) -> List<Circuit> {
  var laps = cycles(programme, throws.others).map(cycle => unroll(programme, throws.others, cycle))
  laps.sort_by(lap => -lap.loops)

  var circuits = List<Circuit>(), tiles = List.filled(Dirt.all.size, 0)
  tiles[Int(Dirt.wine)] = 1  // the old stain
  for lap in take laps {
    dirt = Dirt.all.min_by(kind => tiles[Int(kind)]) else panic("there are kinds of dirt")
    tiles[Int(dirt)] += lap.loops
    circuits.push(Circuit { dirt, loops: lap.loops, throws: lap.throws })
  }

  circuits
}
