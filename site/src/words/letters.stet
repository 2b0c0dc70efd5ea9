// The thank-you letters that end a match, which are written from what happened in it.
import ../rules/exchange { Exchange, Queen }
import ../rules/faults { Fault }
import ../rules/gifts { Gift }
import ./courtesies
import ./names { noun }

// A letter mentions only this many of the presents on display, and takes the latest.
const gifts_mentioned = 3

pub data Letter { thanks: Text, news: Text, farewell: Text }

pub fn letter_from(writer: Queen, exchange: Exchange) -> Letter {
  presents = exchange.presents_shown_by(writer)
  latest = presents[max(presents.size - gifts_mentioned, 0)..]
  thanks = latest.map(display => courtesies.thanks(display.gift)).join(" ")
  match exchange.phase {
    :lost(gift) if exchange.turn == writer => Letter {
      thanks,
      news: regrets(exchange, gift),
      farewell: "With all the affection that you deserve,",
    }
    :lost(gift) => Letter {
      thanks,
      news: condolences(gift),
      farewell: "Yours, in the most spacious good humor,",
    }
    else => Letter {
      thanks,
      news: "I am told that there is nothing left in the shops. I have ordered more shops.",
      farewell: "Yours, until the spring catalog,",
    }
  }
}

fn condolences(gift: Gift) -> Text {
  "I was desolate to hear that you have no room for the {noun(gift)}. One forgets how some people live."
}

// The loser blames whatever spoiled her nearest miss.
fn regrets(exchange: Exchange, gift: Gift) -> Text {
  nearest = faults.findings(exchange.palace_of(exchange.turn), gift)[0].fault
  reason = excuse(nearest, exchange.deal.heirloom() is not none)
  "As for the {noun(gift)}, {reason}. I shall never forget this kindness, and nor will my army."
}

// The heirloom may be the eater or the eaten, and it's nobody's present.
table excuse(fault: Fault, has_heirloom: Bool) -> Str {
  :path             | _     => "my guests are not accustomed to climbing over the furniture"
  :noise            | _     => "there has been an unpleasantness about the noise"
  :appetite         | true  => "I cannot have my treasures eating one another"
  :appetite         | false => "I cannot have your presents eating one another"
  :room             | _     => "the one spot that would do is taken up by your earlier generosity"
  :overlap or :wall | _     => "my architect did not foresee your taste, and has been spoken to"
}
