// Who the workers are, apart from their rhythms.
import random

// How a worker waves his clean toga: how far across and up, and how many ticks each swing takes.
pub table Gloat | across: Int | up: Int | swing_ticks: Int {
  sway          | 24          | 0       | 12
  pump          | 0           | 13      | 7
  shimmy        | 9           | 3       | 4
  salute        | 17          | 10      | 9
}

pub data Character {
  name: Text,
  tunic: Text,
  skin: Text,
  hair: Text,
  has_beard: Bool,
  gloat: Gloat,
}

const names: List<Text> = [
  "FELIX", "RUFUS", "CRISPUS", "BALBUS", "PRIMUS", "GALLUS", "NASO", "VARRO", "FAUSTUS", "CELER",
  "PLAUTUS", "SCAURUS", "LUCIUS", "DRUSUS",
]

const tunics: List<Text> = [
  "#e4572e", "#2e86ab", "#f0a830", "#2a9d8f", "#e07a9f", "#6c6fc4", "#c9824a", "#58b368",
]

const skins: List<Text> = ["#f3c39d", "#e2a877", "#c68a5b", "#9c6644", "#edb48c"]
const hairs: List<Text> = ["#3a2a25", "#6b3f22", "#b5532a", "#8d8a88", "#24232b"]

fn shuffled(edit rng: random.Rng, choices: [Text]) -> List<Text> {
  var deck = copy choices
  rng.shuffle(edit deck)
  deck
}

// No two neighbors share a name, a tunic, a skin, a head of hair or a gloat.
pub fn deal(edit rng: random.Rng, count: Int) -> List<Character> {
  name_deck = shuffled(edit rng, names)
  tunic_deck = shuffled(edit rng, tunics)
  skin_deck = shuffled(edit rng, skins)
  hair_deck = shuffled(edit rng, hairs)
  first_gloat = rng.below(Gloat.all.size)
  List.filled_by(count, index => Character {
    name: name_deck[index % names.size],
    tunic: tunic_deck[index % tunics.size],
    skin: skin_deck[index % skins.size],
    hair: hair_deck[index % hairs.size],
    has_beard: rng.below(3) == 0,
    gloat: Gloat.all[(first_gloat + index) % Gloat.all.size],
  })
}
