# Reviews

## 2027-01-08, at 46c5314

One bug, which loses a match. No wrong answer was found in the rules, and every proved rule that was tried held.

### Bugs

**1. In a short window, Enter in New match ends a match whose warning was never on screen.**

- *Input:* In a window of 1280 by 560, on a first visit, press Left, Up and Enter to place the giraffe, so that a match is under way. Press **New match**, click the season's number field, type `7` and press Enter.
- *Right answer:* The match stays until "This ends the match that you're playing." has been in view. README.md, under Saving, says that neither Begin nor a link ends such a match until its warning has been shown.
- *What it did:* Season 7 began at once and replaced the saved match, which can't be got back. The warning was below the dialog's bottom edge the whole time: it starts at y = 550, and the dialog ends at 541.
- *Also seen* at 375 by 553, 320 by 568 and 844 by 390, which are among the windows that the tests say the page fits, and at 360 by 560 and 667 by 375. At 360 by 640, only the warning's first few words show. At 1280 by 600 and 1366 by 640, it's in view.
- *Likewise,* at 844 by 390, type `0` and press Enter. Nothing begins, which is right, but the message that says why is out of view too.

### For the owner to decide

- **A killed browser takes back a victory.** README.md names this limit. I won a match, killed Chromium two seconds later and opened it again. The victory was gone, and the match was back before the winning move. Is that acceptable?
- **A stalled connection stalls the rival.** She fetches a script for her first move after the page loads. With that request left unanswered, she was still "looking for somewhere to put it" after two minutes, with no message. After a reload with the server answering, she went on and nothing was lost. If the request fails outright, she plays as usual. Should she wait that long?

### What I tried

All of it was on the built site, in headless Chromium. Phones were emulated.

- **The rules:** 36 whole matches with the mouse and keys, against every rival on every plan, Classic and seasons, with either queen first. They ended in victories, defeats and a truce. A separate model of README.md's rules, given the same shapes and floor plans, agreed with every placement, green dot, catalog count and gift that she chose, and with each defeat's tally. Her slowest turn took 3 seconds, pauses included.
- **Links:** 18 odd addresses, with bad escapes, huge and full-width numbers, a trailing full stop, a fragment and odd paths. Also a link over a match that's under way, and then Back and Forward.
- **Saving:** two tabs, storage that's full or blocked, an impossible season, a negative seed, and saves with no moves or 20,000 unlawful ones.
- **Controls:** double clicks and taps on Place it here and Send it, a held Enter, keys inside dialogs, Caps Lock, the slider's end, and a new match during the footmen's parade.
- **Layout:** pictures of placing, choosing, a victory and New match, in windows from 320 by 568 to 1366 by 768.
