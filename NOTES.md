# Notes

## Open questions
None.

## Rules that must always hold
### Who may see and do what
- Anyone, signed in or not, may read every published edition, and compare it with earlier ones.
- Anyone may join, and becomes a reader. Readers and visitors see nothing that's unpublished: no working record, no journal, no new name or summary, and no excavation that has no edition.
- Only excavators and city archaeologists see or change a working record. Any of them may work on any excavation.
- Only a reader themselves sees or changes which editions they cite.
- Only a city archaeologist opens an excavation, publishes an edition, gives out roles or sees email addresses.

### The record
- Layers that are correlated, directly or through others, are one deposit. Whatever lies above or beneath one of them lies so to all. No layer is correlated with itself.
- No layer or deposit ever lies above itself, even when two excavators save at once.
- A layer's earliest date is the latest given by any find in or beneath its deposit, ignoring finds marked as having slipped in later. With no such find, it has no date.
- The layers of one deposit always have the same date.
- Every date comes with its evidence: one find, and an unbroken chain of layers down to it. Each step is a recorded relation or correlation, and says which.
- A conclusion is overturned exactly when its layer's earliest date is after the year that the conclusion needs.
- Readers are told that a date, or a conclusion's overturning, rests on correlations exactly when it does: with none at all, the layer would have an earlier date or none, or the conclusion would stand.
- Recording a new correlation and then withdrawing it leaves every layer, find, relation, conclusion and date as it was.
- Correcting a layer's number changes no layer's date, and no conclusion's standing.
- A correction is saved whole or not at all, and leaves nothing in the working record attached to the old number.
- Every find, conclusion, relation and correlation belongs to layers that are in the record.
- No find's or conclusion's number is used twice in one excavation.
- Nobody's save silently undoes someone else's.
- No save reaches a layer other than the one that its author chose.
- Every change to a working record is in its journal, with who made it, and the journal is never rewritten.
- No change of name alters who a new journal entry is credited to.

### Editions
- A published edition never changes and is never removed.
- An edition holds just what the city archaeologist was looking at when they published it. Like a working record, it has no loop and no missing layer.
- Nothing that's saved while the city archaeologist's note stands on the screen is published without a warning first.
- An excavation's editions are numbered from 1 without a gap.
- Readers are shown every layer whose date differs between two editions, once, with the true reasons. A difference that had no effect on that date is never blamed.
- Every find that had to stop counting, or be redated, for a date to fall so far is accounted for, and no other.
- Readers are shown each conclusion that's overturned or stands again, once, and no other.
- A conclusion that's overturned in a later version is always reported, once, unless the earlier version had it overturned already.

## Other rules that a user would notice
- A year is written as AD 120, 120 or 55 BC, and CE and BCE are understood too. There's no year 0, and a find's year can't be in the future.
- Of two finds from the same year, the one that was recorded first is given as the evidence.
- A correlation has no direction, and recording it again changes nothing. One that others imply may be recorded too, and a withdrawal removes only the one chosen. Layers of any kinds can be correlated, and each keeps its own number, words, finds, relations and conclusions.
- A chain of evidence passes through as few correlations as it can, so it has none if relations alone lead down to its find.
- A refusal shows the loop that a save would make, and says which of its steps are correlations.
- That an overturned conclusion would stand without correlations is said beside it in the Conclusions tab, the review, Changes and its layer's panel. Where two wordings are shown, each is judged by itself.
- A conclusion is a statement that needs a layer to have been laid down by some year.
- A conclusion stands if its layer's date is the very year that it needs, or if the layer has no date. One that's already overturned can be recorded, with a warning.
- Between two editions, a conclusion is overturned if it stood as the earlier wrote it, and is overturned as the later writes it, even if no date rose. It's shown in its later wording, with what it needed before and the find that's against it.
- If it's overturned in both wordings, the later heads it, and the earlier follows with the find that's against that.
- A conclusion is also overturned if the old dates allowed it and the new ones don't, even if the same edition withdraws it or revises it so that it stands.
- A conclusion that the earlier version lacks is reported if it's overturned in the later, with the find that's against it, whether its layer is new or old. So a first edition's review and count have all that are overturned.
- The counts in the list of editions are those that were saved with each, so an old edition's can be lower than its Changes now gives.
- A conclusion stands again if it was overturned, and the new dates allow it as it's now written where the old ones wouldn't. So one that's only rescued by being revised isn't counted.
- A risen date's reason is about the find that now gives it. A fallen date's is about each find that counted for the layer with a year later than the new date, or each that counted if there's now no date. The latest old year comes first, and the lower number in a tie.
- The layer's panel names all the finds of a fall. Anywhere else, three at most are named, and it's said if there are more.
- If a find was added or removed, nothing else is mentioned of it. If its chain of layers is cut in several places, each cut is named, apart from any that other relations or correlations go round. A correlation is a reason by the same rules as a relation, so if a find gained or lost several ways to a layer, only the one that its chain takes is named.
- A layer that's new in an edition is listed among the amendments, and doesn't count as a changed date.
- A site code can't be changed. Finds are numbered as they're recorded.
- The team can correct a layer's number, unless the latest edition has that number, since readers cite it. The new one is from 1 to 999,999, and no other layer of the working record may have it. Giving the number that it already has changes nothing.
- A corrected layer keeps its words, relations, correlations, finds and conclusions. Words that mention the old number aren't rewritten. The journal gets one entry with both numbers, and editions know only the new one.
- A correction is stopped if a colleague has meanwhile edited the layer.
- A save is stopped if a number that its form names has had another layer since the form was opened, even one with the same words. The form says which layer has the number and what became of the other, and keeps what was typed. A number that's only corrected and corrected back, or that was already free when the form was opened, hasn't had another.
- After that, a form with a field for a layer shows the new one, and the next press saves to it. A layer's editor, a correction, and the withdrawal of a relation or a correlation never do, and have to be opened again.
- A layer's editor stays open, with a warning, if the layer is removed or its number is corrected.
- A save that names a layer which isn't there is refused, even if it only withdraws a relation or a correlation.
- The number that's offered for a new layer is one more than the highest in the working record or any edition.
- A removed layer's number may be typed again, for a new layer or in a correction, and editions that are compared then take the two for one layer. So if the latest edition has that number, it can't then be corrected.
- A published find may be identified anew. The amendments give its old title and kind.
- A layer's number can be typed in any field for a layer, without picking it from the list. In a field for several, a comma separates them. Anything else that's left there stops the save.
- The amendments and the journal name every part of a layer or a find that an edit changed.
- The review shows in full each layer's description and find's note that's new or edited, and a changed name or summary with its old and new words. A first edition's review shows its name and summary. Readers get the same when they compare editions. Words that have been erased are shown as "(blank)".
- The edition that a reader has chosen to compare with stays chosen as they move between tabs and layers.
- A layer can only be removed once it has no relations, correlations, finds or conclusions. An excavation is never removed, and that includes the sample.
- The matrix has no line for a relation that other relations imply, though the layer's panel lists it. A correlation never takes a line away.
- The zoom buttons are above the matrix, and never over it.
- A chosen layer's box is brought into view, clear of its panel. If a link chose it, a narrow matrix that's been zoomed in on is shown whole again.
- The matrix draws a deposit's layers side by side, in whichever order keeps their lines untangled. There's an equals sign between neighbors, even two that are only correlated through others.
- "Same as", in the table of layers and its download, gives all the deposit's other numbers in rising order, as in "9, 12 and 20".
- An edition needs a note to readers, at least one layer, and some difference from the edition before. One correlation is enough.
- A note to readers that's been begun stays on that device, for that account, until it's published or discarded. Signing out doesn't erase it.
- Once the note is begun, any change or edition that's saved stops the next press of Publish, which says so and keeps the note. That includes the reviewer's own change, and one that's since been undone, and it holds after a look at another tab or a reload. Before the note is begun, a colleague's change stops the press if it came while the form was shown.
- Readers see a new name or summary with the next edition. A find's note is published with it.
- A journal entry shows the name that its author had when it was saved. One from before names were kept shows their present name.
- A team member can't change their name to one that another has, even one who is disabled or only invited. Capitals and spaces at either end are ignored. Readers may take any name, and a team member may take a reader's.
- A reader cites one edition of each excavation at a time.
- Their first screen counts the dates changed and the conclusions overturned since then. It goes on to count that edition's layers that the latest lacks, as removed, and its conclusions that the latest lacks, as withdrawn, leaving out either if it's zero. One that's counted as overturned isn't also counted as withdrawn. The line is a warning if any count is above zero.
- The sample is only loaded once the city archaeologist has agreed that it's invented, public and can never be removed.
