import ./rhythm
import ./samples { Troupe, rhythms_of }

// Returns how many footfalls each worker sits out.
fn sat_out(plan: Programme) -> List<Int> {
  var rng = random.new(1)
  throws = route(plan, edit rng)
  made = throws.old_stain + throws.others
  possible = Stomps.of(plan, edit rng).all
  List.filled_by(plan.rhythms.size, worker => {
    possible.count(stomp => stomp.worker == worker) - made.count(throw => throw.from == worker)
  })
}

test "balanced rhythms are kept to the beat" {
  expect sat_out(programme.plan(rhythms_of("L.R. L.R."), 0)) == [0, 0]
  expect sat_out(programme.plan(rhythms_of("L.R. LR. L..R.."), 0)) == [0, 0, 0]
}

test "three or more dealt rhythms are kept to the beat" {
  var rng = random.new(each(0..10))
  plan = programme.plan(rhythm.deal(edit rng, each(3..=6)), 0)
  expect sat_out(plan).sum() == 0
}

test "a worker who outpaces his only rival sits some footfalls out" {
  [hare, tortoise] = sat_out(programme.plan(rhythms_of("LR L..."), 0)) else panic("two workers")
  expect hare > 0 and tortoise == 0
}

test "everyone catches as many tiles as he throws" (troupe: Troupe, seed: u8) {
  plan = programme.plan(troupe.rhythms(), troupe.opening())
  var rng = random.new(seed)
  throws = route(plan, edit rng)
  expect throws.old_stain.map(throw => (throw.lands(), throw.to))
    == plan.turns.map(turn => (turn.splat(), turn.worker))

  expect throws.others.all(throw => 1 <= (throw.to - throw.from).abs() <= stomps.reach)
  expect throws.others.map(throw => throw.from).sorted()
    == throws.others.map(throw => throw.to).sorted()
}

// The rest of this file is a plain model of the routing, which offers every throw that the rules
// allow. It shares no helper or limit with the real one, apart from the market.

// A footfall between two of a worker's turns. `beat` is counted on from the splat before it.
data Footfall { worker: Int, beat: Int, splat: Int, is_last: Bool, is_toss: Bool }

fn footfalls_of(plan: Programme) -> List<Footfall> {
  var all = List<Footfall>()
  for turn in plan.turns {
    var beat = turn.splat() + 7
    loop {
      now = beat % plan.beats
      is_last = plan.turns.any(each => each.worker == turn.worker and each.clean == now)
      is_toss = plan.turns.any(each => each.rival == turn.worker and each.toss == now)
      if plan.rhythms[turn.worker].falls_on(beat) {
        all.push(Footfall { worker: turn.worker, beat, splat: turn.splat(), is_last, is_toss })
      }

      if is_last { break }
      beat += 1
    }
  }

  all
}

// Whether a tile from one footfall can land in time to be left in the toga by another.
fn can_supply(from: Footfall, to: Footfall, beats: Int) -> Bool {
  tubs = (from.worker - to.worker).abs()
  if not 1 <= tubs <= 3 { return false }
  for stomp in [from.beat - 2 * beats, from.beat - beats, from.beat, from.beat + beats] {
    if max(stomp + 2 + tubs, to.splat + 2) <= min(stomp + 20, to.beat - 1) { return true }
  }

  false
}

// Returns the most footfalls that any routing could play.
fn most_stomps(plan: Programme) -> Int {
  footfalls = footfalls_of(plan)

  // The old stain's throws are settled, so a toss supplies no tile, and a last stomp needs none.
  suppliers = footfalls.filter(footfall => not footfall.is_toss)
  buyers = footfalls.filter(footfall => not footfall.is_last)
  offers = buyers.map(to => {
    var row = List<Offer>()
    for tile, from in suppliers {
      if from == to { row.push(Offer { tile, cost: 1 }) }
      if can_supply(from, to, plan.beats) { row.push(Offer { tile, cost: 0 }) }
    }

    row
  })

  var played = footfalls.size
  tiles = Market(offers).tiles() else panic("its patience is endless")
  for buyer, tile in tiles {
    if suppliers[tile] == buyers[buyer] { played -= 1 }
  }

  played
}

fn stomps_made(plan: Programme, seed: Int, patience: Int = usual_patience) -> Int {
  var rng = random.new(seed)
  throws = route(plan, edit rng, patience)
  throws.old_stain.size + throws.others.size
}

test "nobody sits out a footfall that he could have played" (troupe: Troupe, seed: u8) {
  set_time_limit(120s)
  plan = programme.plan(troupe.rhythms(), troupe.opening())
  expect stomps_made(plan, seed) == most_stomps(plan)
}

test "no more footfalls are sat out if the market gives up, at any point" (
  troupe: Troupe,
  seed: u8,
  patience: u8,
) {
  set_time_limit(120s)
  plan = programme.plan(troupe.rhythms(), troupe.opening())
  expect stomps_made(plan, seed, Int(patience).pow(2) / 16) == most_stomps(plan)
}

test "no footfall is sat out that a deep pile, a long flight or several rounds could supply" {
  patterns = each("LR LR", "..L ..L", "LL RLRRRRLRRLLRLLLL", "LRLRLRLRLR. L.R.L.R.L.R.L")
  plan = programme.plan(rhythms_of(patterns), each(0, 1))
  patience = each(0, 300, usual_patience)
  expect stomps_made(plan, seed: each(0..3), patience) == most_stomps(plan)
}

test "no footfall is sat out whose tile could lie for as long as the limit allows" {
  slow = each("LR" + ".".repeat(9998), "LR".repeat(10) + ".".repeat(12_480))
  plan = programme.plan(rhythms_of("{slow} {slow}"), 0)
  expect plan.beats == 50_000
  expect stomps_made(plan, seed: 1, patience: each(0, usual_patience)) == most_stomps(plan)
}
