// What everyone at the party looks like.
import random
import ../rules/listeners { Listener }

pub type Hair = quiff | bob | curls | bun | beanie | tufts
pub type Outfit = bow_tie | necktie | pearls | stripes | scarf | sash
pub type Eyewear = bare | glasses | monocle

pub table Skin | color: Literal {
  fair         | "#f8d5ba"
  warm         | "#edb98f"
  olive        | "#d29c6b"
  brown        | "#b0754b"
  deep         | "#8d5a3b"
}

pub table Dye | color: Literal {
  black       | "#2a1f2b"
  chestnut    | "#683a24"
  ginger      | "#c95f2a"
  blond       | "#e6bb62"
  silver      | "#dcd8e2"
}

pub table Cloth | color: Literal {
  mustard       | "#e5a634"
  tomato        | "#dd5a45"
  lilac         | "#a583cf"
  sky           | "#5ba7d6"
  moss          | "#6ba668"
  rose          | "#e885a5"
  navy          | "#1d2547"
  cream         | "#f1e2c3"
}

pub data Looks {
  skin: Skin,
  hair: Hair,
  dye: Dye,
  outfit: Outfit,
  cloth: Cloth,
  eyewear: Eyewear = :bare,
}

pub const player = Looks {
  skin: :warm,
  hair: :quiff,
  dye: :chestnut,
  outfit: :bow_tie,
  cloth: :cream,
}

pub fn of_listener(listener: Listener) -> Looks {
  (skin, hair, dye, outfit, cloth, eyewear) = wardrobe(listener)
  Looks { skin, hair, dye, outfit, cloth, eyewear }
}

table wardrobe(listener: Listener) -> (Skin, Hair, Dye, Outfit, Cloth, Eyewear) {
  :flatmate   => (:olive, :beanie, :black, :stripes, :tomato, :bare)
  :aunt       => (:fair, :bun, :silver, :pearls, :lilac, :glasses)
  :boss       => (:deep, :bob, :black, :necktie, :sky, :glasses)
  :ex         => (:fair, :curls, :ginger, :scarf, :moss, :bare)
  :ambassador => (:brown, :tufts, :silver, :sash, :navy, :monocle)
}

// A stranger's looks have nothing to do with their card.
pub fn of_stranger(party: Int, listener: Listener) -> Looks {
  var rng = random.stream(party, Int(listener) + 1)
  taken = [player.cloth, of_listener(listener).cloth]
  Looks {
    skin: pick(edit rng, Skin.all),
    hair: pick(edit rng, [Hair.quiff, :bob, :curls, :bun]),
    dye: pick(edit rng, Dye.all),
    outfit: pick(edit rng, [Outfit.necktie, :pearls, :stripes, :scarf]),
    cloth: pick(edit rng, Cloth.all.filter(cloth => not taken.has(cloth))),
    eyewear: pick(edit rng, [Eyewear.bare, :bare, :glasses]),
  }
}

fn pick<T: Copy>(edit rng: random.Rng, choices: [T]) -> T { choices[rng.below(choices.size)] }
