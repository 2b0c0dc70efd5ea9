// What the queens write about each gift.
import ../rules/gifts { Gift }

// The card that comes with it.
pub table compliment(gift: Gift) -> Str {
  :giraffe     => "So that your court may have someone to look up to."
  :organ       => "To spare your guests the conversation."
  :peacock     => "I saw it preening, and thought of you."
  :elephant    => "Like me, it never forgets."
  :gondola     => "I hear that your roof still leaks."
  :harp        => "I know how you like to go on about things."
  :orange_tree => "Bitter, but it improves with age. One hopes."
  :chandelier  => "Yours was never the brightest court."
  :crocodile   => "It has your smile, and your tears."
  :tapestry    => "It shows every battle that your family lost."
  :telescope   => "You do take such an interest in my affairs."
  :cannon      => "Only a small one. I have so many more."
  :python      => "It longs to embrace you, as I do."
  :ice_swan    => "A token of the warmth that I feel."
  :cake        => "Left over from a party. You wouldn’t have enjoyed it."
  :portrait    => "Of me. The eyes follow one about."
  :poet        => "He sleeps until dinner, and then he recites."
  :clock       => "That you may know when it is time to leave."
  :cheese      => "Laid down in the year of your birth. Quite ancient."
  :parrot      => "It may repeat a few things that I’ve said."
}

// What's said of it afterward, by the queen who had to live with it.
pub table thanks(gift: Gift) -> Str {
  :giraffe     => "The giraffe has eaten a fresco that had been in my family for some time."
  :organ       => "Thanks to the organ, I now know how much I valued silence."
  :peacock     => "The peacock screams at dawn, and so you are my first thought each day."
  :elephant    => "We are all taking great care not to mention the elephant."
  :gondola     => "The gondola wants only a canal to be of some use."
  :harp        => "The harp has proved excellent for slicing eggs."
  :orange_tree => "Your orange tree has borne fruit, every bit as sweet as its giver."
  :chandelier  => "You must come and sit under the chandelier. The chain is very old."
  :crocodile   => "Since the crocodile arrived, we have made a saving on footmen."
  :tapestry    => "The moths speak very highly of your tapestry."
  :telescope   => "By reversing the telescope, I can see you just as I should wish to."
  :cannon      => "I have had the cannon pointed toward you, out of affection."
  :python      => "The python has grown much attached to the Archbishop."
  :ice_swan    => "The ice swan gives me a little more pleasure each day, as there is less of it."
  :cake        => "My taster thought the cake delicious. He is greatly missed."
  :portrait    => "Your portrait is so lifelike that the dogs will not go near it."
  :poet        => "Your poet has found eleven rhymes for your name, and none can be repeated."
  :clock       => "Your clock reminds me, every quarter of an hour, how long I have known you."
  :cheese      => "The cheese has made itself known in every room, and in parts of the town."
  :parrot      => "The parrot has been most informative."
}
