// The words that go with an uncharted cliff.
import random { Rng }
import ./cliff { Cliff }
import ./layout { is_out_of_line }
import ./rope { Rope }
import ./survey
import ./uncharted { Number }

const first_words: List<Text> = [
  "Gull", "Raven", "Seal", "Puffin", "Fulmar", "Shag", "Tern", "Otter", "Gannet", "Petrel",
  "Kelp", "Gorse", "Heather", "Campion", "Squill", "Bracken", "Limpet", "Herring", "Conger", "Crab",
  "Black", "Gray", "White", "Rusty", "Slate", "Flint", "Copper", "Tin", "Salt", "Storm",
  "Misty", "Windy", "Thunder", "Lantern", "Beacon", "Widow's", "Piper's", "Friar's", "Giant's",
  "Wreck",
]

const last_words: List<Text> = [
  "Stack", "Head", "Point", "Cove", "Crag", "Ness", "Zawn", "Bluff", "Scar", "Wall",
  "Slab", "Drop", "Gully", "Brow", "Bight", "Rock", "Steps", "Edge", "Tor", "Haven",
]

const nest_names: List<Text> = [
  "The Attic", "The Pantry", "The Porch", "The Loft", "The Larder", "The Cradle", "The Keyhole",
  "The Alcove", "The Balcony", "The Chimney", "The Cupboard", "The Hammock", "The Inglenook",
  "The Porthole", "The Scullery", "The Snug", "Campion Ledge", "Fern Cranny", "Ivy Nook",
  "Lichen Shelf", "Moss Pocket", "Quartz Niche", "Sorrel Sill", "Squill Hollow", "Drip Corner",
  "Echo Hole", "Windy Perch", "Sunny Berth", "Miner's Rest", "Pilot's Seat", "Cobbler's Shelf",
  "Sailor's Bunk",
]

const spur_names: List<Text> = [
  "the Bollard", "the Capstan", "the Chisel", "the Cleat", "the Elbow", "the Fang", "the Fist",
  "the Helmet", "the Horn", "the Kettle", "the Loaf", "the Mallet", "the Nose", "the Prow",
  "the Saddle", "the Sentry", "the Thumb", "the Toad", "the Tusk", "the Wedge",
]

// This needs no layout, so a long list of cliffs can be named at once.
pub fn name_of(number: Number) -> Text {
  var rng = random.stream(number, 1)
  first = first_words[rng.below(first_words.size)]
  "{first} {last_words[rng.below(last_words.size)]}, No. {number}"
}

pub fn christen(edit cliff: Cliff, number: Number) {
  cliff.name = name_of(number)
  var rng = random.stream(number, 2)
  for i, name in rng.sample(nest_names, cliff.nests.size) { cliff.nests[i].name = name }
  for i, name in rng.sample(spur_names, cliff.spurs.size) { cliff.spurs[i].name = name }
}

// `rope` is the warden's, at the boat.
pub fn advice(cliff: Cliff, rope: Rope) -> Text {
  hidden = cliff.nests.count(nest => is_out_of_line(nest, cliff.stake))
  "{hidden.with_noun("nest", "nests")} can't be seen from straight below the stake. {hint(rope)}"
}

fn hint(rope: Rope) -> Text {
  var first_turn: Int? = none, anchors = List<Text>()
  for change in rope.log {
    :made(bend) = change else continue
    match bend.hold {
      :spur(_, turn) => first_turn = first_turn else turn
      :anchor(index) => anchors.push(survey.anchor_letter(index))
      :stake => {}
    }
  }

  var moves = List<Text>()
  if first_turn is some(turn) {
    moves.push("passes {if turn < 0 { "left" } else { "right" }} of a spur to catch the rope on it")
  }

  if not anchors.is_empty() {
    moves.push(
      "clips {if anchors.size == 1 { "anchor" } else { "anchors" }} {anchors.join(" and ")}"
    )
  }

  if moves.is_empty() { return "The warden swings from the stake all the way." }
  "The warden {moves.join(", and ")}."
}
