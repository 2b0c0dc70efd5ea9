// What the queens write about each gift.
import ../rules/gifts { Gift }

// The card that comes with it.
pub table compliment(gift: Gift) -> Str {
  :giraffe     => "So that your court may have someone to look up to."
  :organ       => "To spare your guests the conversation."
  :peacock     => "I saw it preening, and thought of you."
  :elephant    => "Like me, it never forgets."
  :gondola     => "I hear that your roof still leaks."
  :harp        => "I know how you like to go on about things."
  :orange_tree => "Bitter, but it improves with age. One hopes."
  :chandelier  => "Yours was never the brightest court."
  :crocodile   => "It has your smile, and your tears."
  :tapestry    => "It shows every battle that your family lost."
  :telescope   => "You do take such an interest in my affairs."
  :cannon      => "Only a small one. I have so many more."
  :python      => "It longs to embrace you, as I do."
  :ice_swan    => "A token of the warmth that I feel."
  :cake        => "Left over from a party. You wouldn’t have enjoyed it."
  :portrait    => "Of me. The eyes follow one about."
  :poet        => "He sleeps until dinner, and then he recites."
  :clock       => "That you may know when it is time to leave."
  :cheese      => "Laid down in the year of your birth. Quite ancient."
  :parrot      => "It may repeat a few things that I’ve said."
}
