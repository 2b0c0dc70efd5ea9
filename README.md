# With the Queen's Compliments

A game in a web page. You and a rival queen exchange awkward presents, all of which must be displayed, until one palace has no acceptable place for the latest. Then the footmen show why, and the thank-you letters go out.

Each turn, move your present over your palace and click to put it down. Right-click or press R to turn it. The arrow keys and Enter work too, and so does a finger. Then choose something from the catalog, and send it back. The numbers on each gift count its places in each palace, and you can switch that advice off. **New match** offers three rivals and three floor plans. The match and your victories are kept in the browser.

It's written in Stet, whose pages are experimental. It has been tried only in Chromium. These commands need Node 22.15 or later.

    stet run --watch    # serves it, and prints its address
    stet test           # runs the tests, some of them in Chromium
    stet prove          # proves the claims
    stet release        # writes the site to site/dist

## The rules

- A gift stands on the floor, on no other gift, beside a square that guests can walk to from the door. No step is diagonal.
- It may also demand a wall behind it, the dome above it, sunlight, warmth, coolness, quiet, or safety from hungry gifts. **How to play** defines each one.
- A placement has to respect the demands of every gift that's already on display.
- Each gift in the catalog is sent once at most, and none can be refused.
- A queen loses only when every position and rotation of her new present fails.
- A *place* is a position and a rotation, so two places may cover the same squares. In a corner the portrait can back onto either wall, which gives it 24 places in the empty Summer Palace, on 20 different sets of squares.
- The rival always sends the most troublesome gift, which is the one that has the fewest places in your palace. If several tie, she sends the one that has the fewest in hers.

| Demand or habit | Gifts |
|-|-|
| A wall | organ, tapestry, portrait, clock |
| The dome | giraffe, chandelier |
| Sunlight | orange tree, telescope, parrot |
| Warmth | crocodile, python |
| Coolness | cannon, ice swan, cake, cheese |
| Quiet | peacock, harp, python, poet |
| Safety | orange tree, cake, cheese |
| Noisy | organ, elephant, cannon, clock, parrot |
| Hungry | giraffe, elephant, crocodile, poet |

Where the brief was silent, the rival sends first, gifts turn but don't flip, and you may place your present again until you've sent one back. If all twenty gifts find a place, it's a truce. The rivals differ only in how well they arrange their own palaces.

## What's proved

[etiquette.stet](site/src/rules/etiquette.stet) says what an acceptable palace is. These hold in every match, for calls that return.

- Both palaces are always acceptable, and the present in hand is refused a place exactly when it would make its palace unacceptable.
- The search for paths finds exactly the squares that a guest could walk to.
- The objection that the rules give to a placement is true of it.
- A gift's places are exactly its acceptable positions and rotations, each listed once.
- No gift is sent twice. Every gift that has been sent is on display, apart from the one in hand, and nothing else is.
- A queen has lost exactly when her present fails on every square, in every rotation. There's a truce only if the catalog is empty, and no move is accepted once the match is over.
- On her turn, the rival always proposes a move that's allowed. No gift left in the catalog has fewer places in your palace than the one that she sends.

## What's only tested

- What the proofs take as given: the gifts' shapes, how they turn, how steps are counted, and the floor plans.
- What the page shows, including the wording of objections, the counts and dots, the carpet, the tally of reasons for a defeat, and the letters.
- The mouse, touch and keys, taking a placement back, saving, playing in two tabs, and fitting a phone.
- That the better rivals place their gifts better, which is checked in two positions.

## The code

| In site/src | |
|-|-|
| rules/ | The game and the rival, as plain functions with their claims |
| state/ | The page's vars: the saved match, where you're aiming, and the advice |
| views/ | The parts of the page, each with its styles |
| art/ | The gifts, the rooms and the queens, in SVG |
| words/ | Names, explanations and insults |

The page uses Stet's look, icons, dialogs, tooltips and shortcuts. It leaves out extra/data_table, since the catalog is a set of pictures to choose from, and the reasons for a defeat are a few buttons in a fixed order. It has no toasts, since each message belongs on the desk, beside the present. It doesn't need extra/undo, since the one step that can be taken back is just the last lawful move.
