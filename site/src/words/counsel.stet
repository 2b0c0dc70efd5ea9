// The chamberlain's advice, in words.
import ../rules/gifts { Gift }
import ./names { noun }

pub fn about_placing(shut_out: [Gift]) -> Text {
  if shut_out.is_empty() { return "That will do." }
  "That will do, but leaves no place for {listed(shut_out)}."
}

pub fn about_choosing(shut_out: [Gift]) -> Text {
  match shut_out {
    [] => "Choose something from the catalog that she’ll find awkward."
    [_] => "You have no place for {listed(shut_out)}. Send it before she does."
    else =>
      "You have no place for {listed(shut_out)}. Only a gift that she can’t place will save you."
  }
}

pub fn about_sending(places: Int) -> Text {
  if places == 0 { return "She has nowhere at all to put it. How unfortunate." }
  "She has {places.with_noun("place", "places")} for it."
}

fn listed(gifts: [Gift]) -> Text {
  if gifts.size > 2 { return "{gifts.size} of the gifts" }
  gifts.map(gift => "the {noun(gift)}").join(" or ")
}

expect about_placing([:harp, :cake, :poet])
  == "That will do, but leaves no place for 3 of the gifts."
