# Notes

## Open questions
None.

## Rules that must always hold
### Who may see and do what
- Anyone may read and compare the published editions, and anyone may join as a reader. Only a reader themselves sees or changes which editions they cite.
- Only the team, which is the excavators and the city archaeologists, sees unpublished work or changes a working record. That covers the journal, a new name or summary, and an excavation that has no edition. Any of them may work on any excavation.
- Only a city archaeologist opens an excavation, publishes an edition, gives out roles or sees email addresses.

### The record
- Layers that are correlated, directly or through others, are one deposit, and have one date. Whatever lies above or beneath one of them lies so to all.
- No layer or deposit ever lies above itself, even when two excavators save at once, and no layer is correlated with itself.
- A layer's earliest date is the latest given by any find in or beneath its deposit, ignoring finds marked as having slipped in later. With no such find, it has no date.
- Every date comes with its evidence: one find, and an unbroken chain of layers down to it. Each step is a recorded relation or correlation, and says which.
- A conclusion needs a layer to have been laid down by some year. It's overturned exactly when that layer's earliest date is after that year.
- Readers are told that a date, or a conclusion's overturning, rests on correlations exactly when it does: with none at all, the layer would have an earlier date or none, or the conclusion would stand.
- Recording a new correlation and then withdrawing it leaves the record as it was.
- Correcting a layer's number changes no date and no conclusion's standing. It's saved whole or not at all, and leaves nothing attached to the old number.
- Every find, conclusion, relation and correlation belongs to layers that are in the record, and no find's or conclusion's number is used twice in one excavation.
- Nobody's save silently undoes someone else's, or reaches a layer other than the one that its author chose.
- Every change to a working record is in its journal, with who made it. The journal is never rewritten, and no change of name alters who a new entry is credited to.

### Editions
- An excavation's editions are numbered from 1 without a gap. None is ever changed or removed.
- An edition holds just what the city archaeologist was looking at when they published it, and has no loop or missing layer. Nothing that's saved while their note stands on the screen is published without a warning first.
- Readers are shown every layer whose date differs between two editions, once, with the true reasons. A difference that had no effect on that date is never blamed. A fall accounts for every find that had to stop counting or be redated, and no other.
- Readers are shown each conclusion that's overturned or stands again, once, and no other. One that's overturned in the later version is always shown, unless the earlier had it overturned already.

## Other rules that a user would notice
### Recording
- A year is written as AD 120, 120 or 55 BC, and CE and BCE are understood too. There's no year 0, and a find's year can't be in the future.
- A site code can't be changed, and an excavation is never removed. A layer can only be removed once nothing refers to it.
- Finds are numbered as they're recorded. A conclusion that's already overturned can be recorded, with a warning.
- A correlation has no direction, and recording it again changes nothing. It can join layers of any kinds, and each keeps its own number, words and all that's attached to it. One that others imply may be recorded too, and a withdrawal removes only the one chosen.
- A refusal shows the loop that a save would make, and says which of its steps are correlations.
- A layer's number can be typed without picking it from the list. A save is refused if such a field holds anything else, or if it names a layer that isn't there, even in a withdrawal.
- The journal and the amendments name every part of a layer or a find that an edit changed, with the old title and kind.
- A journal entry shows the name that its author had then. One from before names were kept shows their present name.
- A team member can't change their name to a colleague's, even one who is disabled or only invited. Capitals and spaces at either end are ignored, but names that only look alike aren't caught. Readers may take any name, and a team member may take a reader's.

### Layers' numbers
- A new layer is offered one more than the highest number in the working record or any edition.
- The team can correct a layer's number to any free one from 1 to 999,999, unless the latest edition has the old number or a colleague has meanwhile edited the layer. Giving the same number changes nothing. Words that mention the old number aren't rewritten, and the journal gets one entry with both.
- A removed layer's number may be used again, and editions that are compared then take the two for one layer.
- A save is stopped if a number that its form names has had another layer since the form was opened, even one with the same words. Correcting a number and correcting it back doesn't count, and nor does filling one that was free. The form says which layer has the number and what became of the other, and keeps what was typed. If it has a field for a layer, the next press saves to the new one. A layer's editor, a correction, and the withdrawal of a relation or a correlation have to be opened again.
- A layer's editor stays open, with a warning, if the layer is removed or its number is corrected.

### Reading
- Of two finds from the same year, the one that was recorded first is the evidence. Its chain passes through as few correlations as it can.
- That an overturned conclusion would stand without correlations is said in the Conclusions tab, the review, Changes and its layer's panel. Where two wordings are shown, each is judged by itself.
- The matrix has no line for a relation that other relations imply, though the layer's panel lists it. A correlation never takes a line away. A deposit's layers are side by side, in whichever order keeps their lines untangled, with an equals sign between neighbors.
- A chosen layer's box is brought into view, clear of its panel, and the zoom buttons never cover the matrix. If a link chose the layer, a narrow matrix that's been zoomed in on is shown whole again.
- "Same as", in the table of layers and its download, gives the deposit's other numbers in rising order, as in "9, 12 and 20".
- A reader cites one edition of each excavation at a time. Their first screen counts the dates changed and the conclusions overturned since then, and any of its layers removed or conclusions withdrawn. No conclusion is counted twice, and the line is a warning if any count is above zero.

### Comparing two versions
- A conclusion is listed as overturned in any of three ways. It's new or it stood, and it's overturned as it's now written, even if no date rose. Or it stood, and the new dates overturn its old wording, though it's been withdrawn or revised so that it stands. Or it was overturned, and has been revised so that its layer's old date would have allowed it, but the new date doesn't. A new layer has no old date.
- An overturned conclusion is headed by its later wording if that's overturned. What it needed before follows, with any find that's against that.
- A conclusion stands again if it was overturned, and the new dates allow it as it's now written where the old ones wouldn't. So one that's only rescued by being revised isn't counted.
- A risen date's reason is about the find that now gives it. A fallen date's is about each find that counted with a year later than the new date, latest first and then by number. The layer's panel names them all. Anywhere else, three at most are named, and it's said if there are more.
- If a find was added or removed, nothing else is said of it. Otherwise each missing step of its chain is named, whether a relation or a correlation, unless other steps go round it. If it gained or lost several ways to a layer, only its chain's is named.
- A new layer is listed among the amendments, and doesn't count as a changed date.
- Each description or find's note that's new or edited is shown in full, and so are the old and new words of a name or a summary. A first edition's review shows its name and summary. Erased words are shown as "(blank)".
- The edition that a reader compares with stays chosen as they move between tabs and layers.
- The counts in the list of editions were saved with each, so an old edition's can be lower than its Changes now gives.

### Publishing
- An edition needs a note to readers, at least one layer, and some difference from the edition before. Readers see a new name or summary with the next edition, and a find's note is published with it.
- A note that's been begun stays on that device, for that account, until it's published or discarded.
- Once the note is begun, any change or edition that's saved stops the next press of Publish, which says so and keeps the note. That includes the reviewer's own change and one that's since been undone, and it holds after a look at another tab or a reload. Before the note is begun, a colleague's change stops the press if it came while the form was shown.
