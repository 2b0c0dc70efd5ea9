// What the page calls the queens, the palaces and the gifts.
import ../rules/exchange { Queen }
import ../rules/gifts { Gift }
import ../rules/placement { Placement }
import ../rules/plans { Plan }
import ../rules/rival { Rival }

pub table queen_name(queen: Queen, rival: Rival) -> Str {
  :you   | _          => "Adelaide"
  :rival | :careless  => "Philippa"
  :rival | :shrewd    => "Hortensia"
  :rival | :merciless => "Brunhilde"
}

pub table reputation(rival: Rival) -> Str {
  :careless  => "Careless. Puts things down anywhere."
  :shrewd    => "Shrewd. Keeps room for what’s coming."
  :merciless => "Merciless. Thinks a whole gift further."
}

pub table plan_name(plan: Plan) -> Str {
  :summer => "Summer Palace"
  :winter => "Winter Palace"
  :folly  => "The Folly"
}

// The name that follows "the" in a sentence.
pub fn noun(gift: Gift) -> Text { gift.name.replace("_", " ") }

pub fn title(gift: Gift) -> Text { capitalized(noun(gift)) }

pub fn with_article(gift: Gift) -> Text {
  article = if gift.name[0] is ('a' | 'e' | 'i' | 'o' | 'u') { "an" } else { "a" }
  "{article} {noun(gift)}"
}

pub fn whereabouts(placement: Placement) -> Text {
  turned = if placement.rotation == :upright {
    ""
  } else {
    ", turned {placement.rotation.degrees}°"
  }

  "{title(placement.gift)} at column {placement.at.x + 1}, row {placement.at.y + 1}{turned}"
}

pub fn capitalized(words: Str) -> Text { "{words[..1].upper_ascii()}{words[1..]}" }

expect title(:ice_swan) == "Ice swan"
expect with_article(:orange_tree) == "an orange tree" and with_article(:harp) == "a harp"
