// Puts the whole animation together, from back to front.
import fnv
import markup
import random
import ./canvas { Canvas }
import ./cast
import ./contest { Contest }
import ./horn
import ./judge
import ./layout
import ./motion { ticks }
import ./printout
import ./programme { is_within_limit }
import ./rules
import ./scenery
import ./score
import ./stains
import ./toga
import ./worker as figure

// Returns the number that ends each of this picture's ids. An id belongs to the whole of a web page
// that it's pasted into, so the number is a hash of all that decides the picture. Even two with the
// same wall can't share it, since a pattern doesn't paint while the page hides its picture.
//
// Any change to the text that's hashed changes every picture. So it's spelled out here, and isn't
// left to how lists and records print, which renaming a field would change.
fn serial_number(contest: Contest, has_sound: Bool, decor: random.Rng) -> Int {
  patterns = contest.programme.rhythms.map(rhythm => "\"{rhythm.pattern()}\"").join(", ")
  throws = contest.throws().map(throw => {
    "Throw \{ from: {throw.from}, to: {throw.to}, stomp: {throw.stomp}, flight: {throw.flight} }"
  })

  // A number from a copy of the decor's stream stands for the seed.
  var rng = copy decor
  luck = rng.below(Int.max_value())
  first_beat = contest.programme.first_beat
  Int(fnv.hash_64("[{patterns}] [{throws.join(", ")}] {first_beat} {has_sound} {luck}") >> 1)
}

// With a WAV, the picture carries it and has a horn to play it.
pub fn draw(contest: Contest, wav: [u8]?, edit rng: random.Rng) -> Html {
  proved require rules.are_kept(contest) and contest.programme.has_one_turn_at_a_time()
  proved require is_within_limit(contest.programme.rhythms.size, contest.programme.beats)

  rhythms = contest.programme.rhythms
  canvas = Canvas {
    first_tick: ticks(contest.programme.first_beat),
    serial: serial_number(contest, has_sound: wav is not none, decor: rng),
  }

  patterns = scenery.patterns(canvas, edit rng)
  characters = cast.deal(edit rng, rhythms.size)
  feet = figure.footwork(contest)

  var bays = List<Html>(), spotless_togas = List<Html>()
  for worker, character in characters {
    if worker > 0 { bays.push(scenery.partition(worker)) }
    bays.push("""
      <g class='bay' transform='translate({layout.tub_x(worker)} 0)'>{scenery.tub_back()}
      {scenery.tub_front(character.name, is_home: worker == contest.home(), canvas)}
      {score.draw(rhythms[worker], character.tunic, canvas)}
      {figure.draw(contest.programme, worker, character, feet[worker], canvas)}
      {toga.draw(contest.programme, worker, character.gloat, canvas)}</g>
      """)

    spotless = toga.draw_spotless(contest.programme, worker, character.gloat, canvas)
    spotless_togas.push("<g transform='translate({layout.tub_x(worker)} 0)'>{spotless}</g>")
  }

  scene: Html = """
    {scenery.room(rhythms.size, canvas)}
    {bays}
    {stains.draw_others(contest, canvas)}
    {spotless_togas}
    {stains.draw_old_stain(contest, canvas)}
    {judge.draw(contest.programme, canvas)}
    """

  shown = if contest.programme.is_poster() { printout.as_first_frame(scene) } else { scene }
  sound: Html = if wav is some(file) { horn.draw(rhythms.size, file) } else { "" }
  width = layout.width(rhythms.size)
  entries = List.filled_by(rhythms.size, at => "{characters[at].name} {rhythms[at].pattern()}")
  """
    <svg xmlns='http://www.w3.org/2000/svg' viewBox='0 0 {width} {layout.height}' stroke-linecap='round' stroke-linejoin='round' font-family='Georgia, serif' font-weight='bold' text-anchor='middle'>
    <title>The Same Old Stain</title>
    <desc>Rival Roman laundry workers stomp their stains into each other's tubs: {entries.join(", ")}</desc>
    {patterns}
    {shown}
    {sound}</svg>

    """
}
