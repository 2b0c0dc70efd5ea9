// The thank-you letters that end a match, which are written from what happened in it.
import ../rules/exchange { Exchange, Queen }
import ../rules/faults { Fault }
import ../rules/gifts { Gift }
import ../rules/palace { Palace }
import ./courtesies
import ./names { noun }

// A letter mentions only this many of the gifts on display, and takes the latest.
const gifts_mentioned = 3

pub data Letter { thanks: Text, news: Text, farewell: Text }

pub fn letter_from(writer: Queen, exchange: Exchange) -> Letter {
  palace = exchange.palace_of(writer)
  latest = palace.displays[max(palace.displays.size - gifts_mentioned, 0)..]
  thanks = latest.map(display => courtesies.thanks(display.gift)).join(" ")
  match exchange.phase {
    :lost(gift) if exchange.turn == writer => Letter {
      thanks,
      news: regrets(palace, gift),
      farewell: "With all the affection that you deserve,",
    }
    :lost(gift) => Letter {
      thanks,
      news: condolences(gift),
      farewell: "Yours, in the most spacious good humor,",
    }
    else => Letter {
      thanks,
      news: "I am told that there is nothing left in the shops. I have ordered more shops.",
      farewell: "Yours, until the spring catalog,",
    }
  }
}

fn condolences(gift: Gift) -> Text {
  "I was desolate to hear that you have no room for the {noun(gift)}. One forgets how some people live."
}

// The loser blames whatever spoiled her nearest miss.
fn regrets(palace: Palace, gift: Gift) -> Text {
  nearest = faults.findings(palace, gift)[0].fault
  "As for the {noun(gift)}, {excuse(nearest)}. I shall never forget this kindness, and nor will my army."
}

table excuse(fault: Fault) -> Str {
  :path             => "my guests are not accustomed to climbing over the furniture"
  :noise            => "there has been an unpleasantness about the noise"
  :appetite         => "I cannot have your presents eating one another"
  :room             => "the one spot that would do is taken up by your earlier generosity"
  :overlap or :wall => "my architect did not foresee your taste, and has been spoken to"
}
