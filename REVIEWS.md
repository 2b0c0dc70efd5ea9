# Reviews

## 2027-01-08, at 46c5314

One bug, which loses a match. No wrong answer was found in the rules, and every proved rule that was tried held.

### Bugs

**1. In a short window, Enter in New match ends a match whose warning was never on screen.**

- *Input:* In a window of 1280 by 560, on a first visit, press Left, Up and Enter to place the giraffe, so that a match is under way. Press **New match**, click the season's number field, type `7` and press Enter.
- *Right answer:* The match stays until "This ends the match that you're playing." has been in view. README.md, under Saving, says that neither Begin nor a link ends such a match until its warning has been shown.
- *What it did:* Season 7 began at once and replaced the saved match, which can't be got back. The warning was below the dialog's bottom edge the whole time: it starts at y = 550, and the dialog ends at 541.
- *Also seen* at 375 by 553, 320 by 568 and 844 by 390, which are among the windows that the tests say the page fits, and at 360 by 560 and 667 by 375. At 360 by 640, only the warning's first few words show. At 1280 by 600 and 1366 by 640, it's in view.
- *Likewise,* at 844 by 390, type `0` and press Enter. Nothing begins, which is right, but the message that says why is out of view too.

### For the owner to decide

- **A killed browser takes back a victory.** README.md names this limit. I won a match, killed Chromium two seconds later and opened it again. The victory was gone, and the match was back before the winning move. Is that acceptable?
- **A stalled connection stalls the rival.** She fetches a script for her first move after the page loads. With that request left unanswered, she was still "looking for somewhere to put it" after two minutes, with no message. After a reload with the server answering, she went on and nothing was lost. If the request fails outright, she plays as usual. Should she wait that long?

### What I tried

All of it was on the built site, in headless Chromium. Phones were emulated.

- **The rules:** 36 whole matches with the mouse and keys, against every rival on every plan, Classic and seasons, with either queen first. They ended in victories, defeats and a truce. A separate model of README.md's rules, given the same shapes and floor plans, agreed with every placement, green dot, catalog count and gift that she chose, and with each defeat's tally. Her slowest turn took 3 seconds, pauses included.
- **Links:** 18 odd addresses, with bad escapes, huge and full-width numbers, a trailing full stop, a fragment and odd paths. Also a link over a match that's under way, and then Back and Forward.
- **Saving:** two tabs, storage that's full or blocked, an impossible season, a negative seed, and saves with no moves or 20,000 unlawful ones.
- **Controls:** double clicks and taps on Place it here and Send it, a held Enter, keys inside dialogs, Caps Lock, the slider's end, and a new match during the footmen's parade.
- **Layout:** pictures of placing, choosing, a victory and New match, in windows from 320 by 568 to 1366 by 768.

## 2027-01-08, again, at 2dbe4b3

Two more bugs, both in what the page shows. Neither loses a match, and no wrong answer was found. The code hasn't changed since the review above, so its bug and its questions are still open.

### Bugs

**1. On an upright phone whose window is 544 high or less, the desk is two screens below the palace.**

- *Input:* On a touch screen, in a window of 360 by 512, which is about what a browser's bars leave of a 360 by 640 phone, make a first visit. Tap column 4, row 4 of your palace.
- *Right answer:* **Turn it**, **Place it here** and the desk's words are in view with the palace, as they are at 375 by 545. README.md says that a finger works, and a finger can only turn or place a present by those buttons.
- *What it did:* It showed the palace, and nothing that says what to do or why a place is refused. The palace ends at y = 446, and the buttons start at 1598, under her palace and the whole catalog. Reaching them took three long swipes, and from there the present can't be seen as it turns. A swipe that starts on your palace moves the present instead of scrolling. When you go on to choose a gift, **Send it** is out of view too.
- *Also seen* at 375 by 544, 320 by 454 and 500 by 500.

**2. In high-contrast mode, New match doesn't show what's chosen.**

- *Input:* With forced colors on, as in Windows' contrast themes, press **New match**. Click Brunhilde, The Folly and You send first.
- *Right answer:* Those three and Classic are marked, so that you can tell which match Begin will start.
- *What it did:* No option was marked in any of the four rows. The only sign of any choice was Brunhilde's smirk.

### For the owner to decide

- **On a phone held sideways, a defeat's slider and its palace don't fit together.** At 844 by 390, the floor is at y = 8 to 326, the slider starts at 575, and the reason for the attempt at 617. So you can't watch the position that you're choosing, or read why it fails as the footmen try it. Should the verdict stay beside the palace, as the desk does during play?
- **R doesn't turn the present on a Russian keyboard layout,** where that key types к. Right-click and Turn it remain. Should it?

### What I tried

The page was the built site, in headless Chromium. Phones, keyboard layouts and forced colors were emulated.

- **Marks and words:** the mouse on every square, in every rotation, in 57 positions from Classic matches on random plans, which is 14,364 tries. A separate model, given the same shapes and plans, agreed each time with the red stripes, the marks of noise and hunger, the carpet, the kind of objection and the chamberlain's warning.
- **The rivals' order,** which is tested in only two positions: I played them against each other 120 times a pair, on every plan, in Classic and 19 seasons, with either first. Hortensia beat Philippa 86 to 34, and Brunhilde beat Hortensia 69 to 49, with two truces.
- **Seasons:** their tests pass as JavaScript too, so all 2,997 deals are the same there as in native code.
- **Tabs:** one that was frozen, paused, or left and brought back by Back during her turn, while another played on. Also three tabs with one slowed tenfold, and two that sent different gifts at once. No move was lost or made twice, and only one gift was sent.
- **Links:** plain HTTP under a name that isn't localhost, where Copy link still copies and she still plays. Eleven more odd seasons, such as `1_0`, `0x10` and `1e2`.
- **Controls:** a double click or tap on Place it here, after Place again with a gift already chosen. It sent nothing unless the taps were about half a second apart. Also a held Enter on New match, double clicks on New match and Play again, a turn by keys alone, a long press, and the slider by keys.
- **Looks and speed:** dark mode, a defeat in nine windows, phones held sideways down to 260 high, and aiming with the processor slowed sixfold.
