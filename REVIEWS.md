# Reviews

## 2027-01-09, at 22d3f94
### What was tried
- About 2,900 random saves on the built server, corrections among them, in 25 excavations of three editions each. Refusals, and the dates, chains, verdicts and changes that Chromium showed, all matched a separate model.
- Forms left open while a colleague corrects, edits or adds a layer, with the tab online, hidden or offline. Also a lost reply and a second press, a reload while typing, a stale review, a demotion with the record open, and odd text in the fields for layers.
- 3,000 layers with long descriptions, 3,000 finds and a restart, and matrices with over 1,000 postholes. The restart took 4 s, and the slowest page 6 s.
- The panel and tabs at 390 and 1,400 pixels wide, with long links and six-digit numbers.

### Bugs
**1. Once a corrected number is used again, a form that was already open saves to the wrong layer, with no warning.** The app invites this, since it offers the number that has just been freed.
- Input: layer 1, Floor, lies on 21, Gravel, and the next highest layer is 20. Bo opens layer 21, presses "New layer beneath" and types the title Bedding. Ann corrects 21 to 2, and then records a Wall with the number that she's offered, 21. Bo is online, and his form still says "Lies under: 21 Gravel". He saves. A coin of AD 270 is then recorded in the Bedding.
- Right: Bo's save is stopped, as a stale correction is, or the Bedding goes under the Gravel. That's the layer he chose, and the one that his form names. The Gravel and the Floor would then be AD 270, and the Wall would have no date.
- Seen, on the built server in Chromium: the Bedding is saved under the Wall. The Wall is AD 270, and the Gravel and the Floor have no date. The save also goes astray if Ann corrects another layer to 21.

Other forms do the same, seen in scenes that start from the record in TICKET.md's cases. In each, Bo opens the form, and Ann then corrects 21 to 2 and records a new 21, Wall.
- **A new find in 21, of AD 270.** Bo is offline. His form says Gravel, and that four dates would move. He saves, and when his connection returns the find goes into the Wall. Online, the form's small print and preview change to the Wall, but the first press still saves it there.
- **Withdrawing "1 Floor lies on 21 Gravel".** Bo is offline, and presses Withdraw. When his connection returns the form closes as if it had worked, but the Floor still lies on the Gravel. It should be refused, or withdraw that relation.
- **Editing a layer.** This is stopped, unless the new layer's title, kind and description match the old one's. With layer 3, Clay, corrected to 4 and a new 3, Clay, recorded while Bo's tab was hidden, his description went to the new layer.

**2. A title in capitals runs out of its box in the matrix.** This only affects the look.
- Input: a layer called "COMPACTED MORTAR BEDDING", with another layer to its right.
- Right: it's shortened to fit, as longer titles are.
- Seen: it crosses the box's edge, and its end is hidden under the next box.

### For the owner to decide
Each of these was seen, and may be deliberate.
- **A published layer's number can't be corrected,** though the ticket makes no such exception. This is the open question in NOTES.md.
- **A correction can take the number of a published layer that's been removed, with no warning, and then can't be undone.** Edition 1 has 4, Pit. Remove it, record 50, Oven, on a layer of AD 120, and correct 50 to 4. Correcting 4 to 5 is now refused because "Layer 4 is published in edition 1", though the Oven never was. Edition 2 tells readers that layer 4 was "renamed from “Pit”" and rose from no date to AD 120, and not that the Pit was removed.
- **"1,003" in a new layer's "Lies on" is saved as layers 1 and 3,** even when there's a layer 1003. The comma separates layers there, but the app itself writes "999,999".
- **The overview and the table of layers don't say what rests on correlations.** The overview is the first thing that a reader sees. With TICKET.md's record it lists "Layer 21 is Flavian" under "Overturned by the finds", though that would stand without correlations.
- **Two team members can share a name.** A reader renames himself "ann" and is made an excavator, with no warning. His journal entries then look just like Ann's.
- **A published find can be rewritten as another object.** After find 2, Coin, of AD 120, becomes a Jug of AD 200, the reason for the dates reads "Find 2, Jug, was redated from AD 120 to AD 200". Only the amendments mention the coin.
- **After a layer 999,999, the number offered for a new layer is 1000000,** which the form then refuses.

## 2027-01-09, a second review, at eb5a88d
The code is the same as above, so that review's bugs are still open.

### What was tried
All of it was on the built server, with the pages in Chromium. Apart from what's listed below, it held.
- Publishing while colleagues edit, remove, record and publish. Notes to readers across excavations, tabs and accounts.
- Invitations that were repeated, disabled or met by a join. A session that ends or is disabled with the record open, Back after signing out, and what a visitor's open page is sent while the team saves.
- Two people editing one find, Escape during a slow save, a double press, and picking layers by keyboard and mouse.
- 3,200 saves from eight callers at once, through three kills. No confirmed save was lost, and the journal was whole and in order. Data saved by 39e762a, the first commit with recorded types, was read correctly and could be worked on.
- The boxes, lines and equals signs of 60 random matrices, checked by a separate script. Zooming, at 390 and 1,400 pixels wide.
- 27 ways to write a year, odd addresses, searching and sorting the tables, and formulas in the download.
- 3,000 layers in 12 tangled trenches, with 3,000 finds, 150 conclusions and 31 editions. The slowest page took 2.2 s.

Backups weren't tried, since this copy of Stet can't run `stet deploy docker`.

### Bugs
**1. A find that arrives after the review can be published at the first press, with no warning.** This happens if the record matched the latest edition for a moment in between.
- Input: edition 1 has 1, Floor, on 2, Gravel, a coin of AD 50 in 2, and "The floor is Flavian", which needs 1 by AD 96. Ann records a coin of AD 60 in 2. The city archaeologist opens Changes, types the note "A coin of AD 60. The floor is still Flavian.", and leaves the page open. Ann removes her coin, and ten seconds later records it again as AD 260. The city archaeologist comes back and presses "Publish edition 2".
- Right: that press is stopped, as it is if Ann edits the year instead. README.md says that publishing is refused if the record has been changed since the review.
- Seen: edition 2 is published for good, with that note, and overturns the conclusion. The list under the form had changed, but the form's only message was "You typed this earlier, and it hasn't been saved."
- The same happens if a second city archaeologist publishes edition 2, and Ann then records the coin of AD 260. The first press publishes edition 3, with the note that was meant for edition 2.

**2. On a phone, choosing a layer of a wide matrix hides the whole matrix.** This only affects the look.
- Input: layer 1 lies on six columns of 12 layers, each with a find at its foot. At 390 by 800 pixels, open the edition and tap a box.
- Right: the chosen box is scrolled into view above the panel, as it is with five columns of 40.
- Seen: the panel covers every box, even with the page scrolled to its end. So the chain that's lit in the drawing can't be seen.

**3. Once a tall matrix is zoomed in, a link to a layer doesn't bring its box into view.** This only affects the look.
- Input: layer 1 lies on five columns of 40 layers, 100 to 139 and so on up to 539, which holds a find. At 1,400 pixels wide, choose layer 1, press "Zoom in", and follow the chain's link to 539.
- Right: box 539 is shown, as a linked box is when the matrix isn't zoomed.
- Seen: the page scrolls to layers 222 to 429, and no scrolling reaches 539. "Zoom in" itself also jumps from the top of the matrix to its eleventh row.

### For the owner to decide
Each of these was seen, and may be deliberate.
- **The review can say "Conclusions overturned: 0" of an edition that will publish an overturned conclusion.** Record a new layer 30, conclude that it was laid down by AD 100, and then record a coin of AD 250 in it. Nothing in Changes calls the conclusion overturned, though readers will find it under "Overturned by the finds". NOTES.md exempts new layers, so this goes for every conclusion of a first edition.
- **A reader isn't alerted when what they cite is taken away.** After the next edition removed a dated layer and its find, and withdrew its conclusion, their first screen said "Since then: 0 dates changed, 0 conclusions overturned."
- **One press of Escape discards a new layer's form,** description and all, without asking. A click outside is ignored so as not to lose it, and after a reload the typed words are shown.
- **An unpublished note to readers stays in the browser's storage after signing out,** as NOTES.md says. The app didn't show it to another account, but anyone at a shared computer could read it there.
