# With the Queen's Compliments

This is a game for one player, in a web page. You and a rival queen exchange awkward presents, all of which must be displayed. You win by sending her one that has no acceptable place in her palace, before she does the same to you. Then the footmen show why it fits nowhere, and the thank-you letters go out.

## Running it

The game is written in Stet, whose pages are experimental, and it has been tried only in Chromium. You need `stet` and Node 22.15 or later. Run these commands in this folder.

    stet run --watch       # serves the page, and prints its address
    stet test --scripts    # runs the tests, some of them in Chromium
    stet prove             # proves the claims
    stet release           # writes the site to site/dist

## A first turn

Run `stet run --watch`, and open the address that it prints, which is http://127.0.0.1:8080. If you've played there before, use a private window.

The page shows your palace, hers, and the catalog of gifts. It also shows the *desk*, which is the cream card that says what's happening and has the buttons for your turn. On a laptop, the desk is between the palaces.

1. The desk says "She has sent you a giraffe". The giraffe is waiting at your door.
2. Press the left arrow, and then the up arrow. The giraffe's head is now under the blue dome, and the desk says "That will do."
3. Press Enter to put it down. The desk says "Return the compliment".
4. Click **Organ** in the catalog. The desk says "She has 17 places for it."
5. Click **Send it**. She finds the organ a place, and a few seconds later the desk says "She has sent you a chandelier". It's your turn again.

## The controls

| To | With a mouse | With the keys | With a finger |
|-|-|-|-|
| Move your present | Point at your palace | Press the arrow keys | Touch or drag it in your palace |
| Turn it | Right-click | Press the key that types R | Tap **Turn it** |
| Put it down | Click | Press Enter | Tap **Place it here** |

The two numbers on each gift in the catalog count its places in your palace and in hers. They're part of the **Chamberlain's advice**, which you can switch off.

## The rules

On each turn, you place the present that you've received, and then send one back from the catalog.

- A gift stands on the floor, on no other gift, beside a square that guests can walk to from the door. No step is diagonal.
- It may also demand a wall behind it, the dome above it, sunlight, warmth, coolness, quiet, or safety from hungry gifts. **How to play** defines each one, and lists the gifts that it applies to.
- A placement has to respect the demands of every gift that's already on display.
- Each gift in the catalog is sent once at most, and none can be refused.
- A queen loses only when every position and rotation of her new present fails.
- A *place* is a position and a rotation, so two rotations on the same squares are two places. In a corner the portrait can back onto either wall, which gives it 24 places in the empty Summer Palace, on 20 different sets of squares.
- The rival always sends the most troublesome gift, which is the one that has the fewest places in your palace. If several tie, she sends the one that has the fewest in hers. In choosing a gift, she looks no further ahead than that.

| Demand or habit | Gifts |
|-|-|
| A wall | organ, tapestry, portrait, clock |
| The dome | giraffe, chandelier |
| Sunlight | orange tree, telescope, parrot |
| Warmth | crocodile, python |
| Coolness | cannon, ice swan, cake, cheese |
| Quiet | peacock, harp, python, poet |
| Safety | orange tree, cake, cheese |
| Noisy | organ, elephant, cannon, clock, parrot |
| Hungry | giraffe, elephant, crocodile, poet |

Gifts turn but don't flip, and you may place your present again until you've sent one back. If the whole catalog finds a place, it's a truce.

When a present is refused for want of a path, the floor marks every bare square that guests then couldn't reach, even one that was out of reach already, and runs no carpet there.

### A new match

A match has four *choices*: one of three rivals, one of three floor plans, Classic or a numbered season, and which queen sends first. The rivals differ only in how well they arrange their own palaces. A victory counts for its rival and floor plan, whatever the season and whoever sent first.

**New match** opens on the current match's choices. With a season chosen, anything but a season's number gets a message, which is scrolled into view, and nothing begins. **Draw** picks a different number at random.

A match is *under way* from when you've placed or sent something until it's over. Neither **Begin** nor a link ends such a match until the page's warning has been in view, and you can keep the match instead. In a short window, New match's choices scroll, and the warning stays put beside the buttons.

### Seasons

In **Classic**, the palaces start empty and the catalog has all twenty gifts. A **season** has a whole number from 1 to 999, and deals them out:

- One is the *heirloom*. It stands in both palaces from the start, in the same position and rotation, and is on display like any other gift. It never moves, and the letters thank nobody for it.
- Four are *sold out*.
- The other fifteen are the catalog. Only these can be sent, and the rivals consider only these. Each starts with at least three places in each palace.

The deal depends only on the number and the floor plan, so a friend can play the same one. A number deals the same gifts on every plan, and only the heirloom's place differs. On each plan, no two numbers give the same deal, and every gift is the heirloom in some seasons and sold out in others.

### Links

**Copy link** gives you a link that opens the same match for a friend. It works at every stage, and changes nothing in the match. If the browser refuses to copy, the page shows the link instead. The link is the page's own address, followed by the match's four choices and nothing else:

    ?season=7&plan=winter&rival=brunhilde&first=you

| Part | Values |
|-|-|
| `season` | 1 to 999, read as New match reads it, or `classic` |
| `plan` | `summer`, `winter` or `folly` |
| `rival` | `philippa`, `hortensia` or `brunhilde` |
| `first` | `her`, or `you` for whoever opens the link |

- Opening a link begins that match, and your victories stay. It carries no moves, and the rival needn't arrange her palace the same way twice.
- The warning about a match that's under way comes even if that match has the link's own choices.
- The parts may come in any order, and parts with other names are ignored. An address with none of the four isn't a link.
- If one of the four is missing, repeated or has any other value, even a word in capitals, the page says that the link can't be read. Nothing that's saved changes.
- Once a link has been opened, declined or found unreadable, it leaves the address bar, so a reload goes on with your match.

### Saving

The match and your victories are kept in the browser. A saved match is its choices and a list of moves. Any move that's unlawful is passed over, such as one that sends a gift from outside the catalog. A save with an impossible season is unreadable, and if a save can't be read, a new match begins. A first visit, and a match that was saved before there were seasons, is Classic with her sending first. **Place again** drops your last placement, along with whatever was passed over after it, and never lifts the heirloom.

All your tabs share one match. A move in a tab that has fallen behind only brings it up to date.

The page uses local storage, so a browser that's killed may lose its last moves and victories.

### On screen

The page fits any window of at least **320 by 454**, or at least **568 by 320**. *In view* means wholly on screen and not covered, though a toast about a link may lie over the top of the window until it goes or you close it.

- While you place, your whole palace is in view with **Turn it**, **Place it here** and the desk's words. The page scrolls there when a present arrives, and again when you move it with a finger or the keys. **Send it** is in view once you've chosen a gift.
- After a defeat, the loser's whole palace is in view with the slider and the reason for its attempt. The list of reasons, **Play again** and the letters may take scrolling.
- With forced colors on, as in a high-contrast theme, whatever is chosen is marked in the theme's highlight color, wherever the focus is.

### The network

Once the page has loaded, a match can be played to its end without the network. The rival thinks in a worker, whose script the page fetches. If that isn't ready by the end of her usual pause, she thinks on the page's own thread, which holds the page still meanwhile, and makes the same move. So a bad connection doesn't delay her. She answers within ten seconds, though a very slow device may take longer.

## What's proved

[etiquette.stet](site/src/rules/etiquette.stet) says what an acceptable palace is, and [protocol.stet](site/src/rules/protocol.stet) says which moves are lawful and what they do. What follows holds in every match, Classic or a season, whoever sends first. It's about the answers that the rules give. How the page asks for them, shows them and saves them is only tested.

**Palaces**
- Both palaces are always acceptable, and the present in hand is refused a place exactly when it would make its palace unacceptable.
- A gift's places are exactly its acceptable positions and rotations, each listed once.
- The search for paths finds exactly the squares that a guest could walk to. The squares that a present is said to cut off are exactly the bare ones that a guest couldn't reach with it there.
- When a placement is refused, the reason is true of it.
- A rotation turns a shape clockwise, and never stretches or flips it. A step crosses one side of a square. Every gift covers the square that it's held by, so no position off the grid could do.

**Seasons**
- Every number from 1 to 999 has a deal on every plan, with one heirloom and four other gifts sold out. Classic has neither.
- A season starts with two identical, acceptable palaces, in which each gift in the catalog has at least three places.
- The heirloom and the sold-out gifts are never sent. The heirloom stays where it was dealt in both palaces, with all that it demands, and taking back a placement never lifts it.

**Matches**
- A move is accepted exactly when it's lawful, and does just what protocol.stet says. None shifts or removes a gift that's on display. There's a lawful move exactly as long as the match isn't over.
- No gift is sent twice. Every gift that has been sent is on display, apart from the one in hand, and nothing else is but the heirloom.
- The queen who is named as a gift's recipient is the one who holds or displays it. A gift that hasn't been sent has none.
- A queen has lost exactly when her present fails on every square, in every rotation. There's a truce only if the catalog is empty.
- The reasons for a defeat account for each of the 252 positions and rotations exactly once, under a reason that's true of it. No reason is empty or repeated.
- On her turn, the rival always proposes a lawful move. No gift left in the catalog has fewer places in your palace than the one that she sends, or as few in yours and fewer in hers.

**The list of moves**
- A new match has the rival, the floor plan, the season and the first sender that it's given. If you send first, it starts with no moves. If she does, it starts with her sending a gift that has the fewest places of any in the catalog.
- Replaying any list makes its lawful moves, in order, and no others.
- Your move is added exactly when it's your turn and the move is lawful.
- You can take back a placement exactly when you've just made it, and are choosing a gift to send. That puts the present back in your hands and changes nothing else in the match, whatever unlawful moves the list has.

**Links**
- A link's *query* is what follows its question mark. The query that's written for any match reads back as its season, floor plan, rival and first sender.
- A query is read as a match exactly when each of the four parts is there once and names that match's choice. One with none of the four isn't a link, and any other is unreadable. Which words and numbers name which choices is only tested.

**Answers**
- The rules always finish, without crashing, when they judge a placement, list a gift's places, deal a season, begin or replay a match, add or take back your move, choose the rival's move, give the reasons for a defeat, or write or read a link's query. That doesn't say how soon.

## What's only tested

The proofs stop at the edge of site/src/rules, leave out the carpet and the marks of noise and hunger in its survey.stet, and wouldn't notice a different catalog or floor plan.

- The tests check what the proofs take as given. That's each gift's shape, top row, demands and habits, how far a habit reaches and whom it offends, the floor plans and their walls, and where a turned shape lands on the floor.
- They try all 999 seasons on all three plans. They check that no two numbers give the same deal, that every gift is the heirloom in some seasons and sold out in others, and that no deal has changed since seasons came in.
- They cover reading and drawing a season's number, reading old saves, when a match counts as under way, and New match's warning before it ends one.
- They follow what the page does with a link, which is to copy it, begin its match, warn first, take it out of the address, and save nothing if it can't be read. A fake stands in for a browser that refuses to copy.
- They look for crashes in the rest of the page, which includes the carpet, the letters and the pictures.
- They check that the page asks the rules the right question, and shows their answer. That includes the wording of objections and reasons, the counts and dots, the cards, the carpet and the other marks on a floor, when floor is shown as cut off, the squares that a gift is drawn on, the slider through a defeat, and the letters. No test checks that a drawing looks like its gift.
- They check which reason is given for a placement that has several faults, and the order of the reasons.
- They use the mouse, touch, keys and buttons, keep the match and your victories in the browser, and play in two tabs. One of them plays the first turn above.
- They check what's in view in some thirty windows, which include the smallest and those on both sides of each change of layout. Phones are emulated, and have Chromium's fonts and no on-screen keyboard.
- The scripts in test/ try the built site. They check that she plays the same match on six kinds of bad connection, and that what's chosen is marked in a light and a dark contrast theme.
- In two positions, a test checks that the better rivals place their gifts better.

No rule of the game is left to a check at run time. Saved text is checked as it's read.

## The code

| In site/src | What it has |
|-|-|
| rules/ | The game, the seasons, the rival and links, as plain functions with their claims |
| state/ | The page's vars and tasks: the saved match, the rival's turn, the address, where you're aiming, and the advice |
| views/ | The parts of the page, each with its styles |
| layouts.css | The page's three layouts, and the windows that each applies to |
| art/ | The gifts, the rooms and the queens, in SVG |
| words/ | Names, explanations and insults |

Each module's tests are beside it, in a .tests file. The page tests share their steps in steps.tests, their windows and the meaning of "in view" in windows.tests, and their sample matches in rules/samples.tests.

The page uses Stet's look, icons, dialogs, toasts, tooltips and shortcuts. It leaves out extra/data_table, since the catalog is a set of pictures to choose from, and the reasons for a defeat are a few buttons in a fixed order. Only links get toasts, since any other message belongs on the desk, beside the present, or beside the field that it's about. It doesn't need extra/undo, since the one step that can be taken back is just the last lawful move.
