# Notes

## Open questions
- **What is a conclusion?** The brief says that a find can overturn one, but not what one is. Here it's a statement that rests on a layer having been laid down by some year, such as "The shop burned in Boudica's revolt", which needs layer 118 to be there by AD 61. Finds only give earliest dates, so that's the only kind that they can overturn.
- **Is "published" public?** Here it is: an edition can be read with no account.
- **Do excavators belong to one excavation?** Here they don't. The city has one team, and any excavator may work on any excavation.

## Rules that must always hold
### Who may see and do what
- Anyone, signed in or not, may read every published edition, and compare it with earlier ones.
- Anyone may join, and becomes a reader. Readers and visitors see nothing that's unpublished: no working record, no journal, no new name or summary, and no excavation that has no edition.
- Only excavators and city archaeologists see or change a working record.
- Only a reader themselves sees or changes which editions they cite.
- Only a city archaeologist opens an excavation, publishes an edition, gives out roles or sees email addresses.

### The record
- No layer ever lies above itself through other layers, even when two excavators save at once.
- A layer's earliest date is the latest given by any find in or beneath it, ignoring finds marked as having slipped in later. With no such find, it has no date.
- Every date comes with its evidence: one find, and an unbroken chain of layers down to it.
- A conclusion is overturned exactly when its layer's earliest date is after the year that the conclusion needs.
- Every find, conclusion and relation belongs to layers that are in the record.
- No find's or conclusion's number is used twice in one excavation.
- Nobody's save silently undoes someone else's.
- Every change to a working record is in its journal, with who made it, and the journal is never rewritten.

### Editions
- A published edition never changes and is never removed.
- An edition holds just what the city archaeologist was looking at when they published it. Like a working record, it has no loop and no missing layer.
- An excavation's editions are numbered from 1 without a gap.
- Readers are shown every layer whose date differs between two editions, once, with the true reasons. A difference that had no effect on that date is never blamed.
- Readers are shown each conclusion that's overturned or stands again, once, and no other.

## Other rules that a user would notice
- A year is written as AD 120, 120 or 55 BC, and CE and BCE are understood too. There's no year 0, and a find's year can't be in the future.
- Of two finds from the same year, the one that was recorded first is given as the evidence.
- A conclusion stands if its layer's date is the very year that it needs, or if the layer has no date. One that's already overturned can be recorded, with a warning.
- Between two editions, a conclusion is overturned if the old dates allowed it and the new ones don't. It's reported even if the same edition revises or withdraws it. A new conclusion counts too, unless its layer is new.
- A conclusion stands again if it was overturned, and the new dates allow it as it's now written where the old ones wouldn't. So one that's only rescued by being revised isn't counted.
- The reasons for a changed date are about the find that gives the later of the two dates. If that find was added or removed, nothing else is mentioned. If its chain of layers is cut in several places, each cut is named, apart from any that other relations go round.
- A layer that's new in an edition is listed among the amendments, and doesn't count as a changed date.
- A layer's number and a site code can't be changed. Finds are numbered as they're recorded.
- A layer can only be removed once it has no relations, finds or conclusions. An excavation is never removed, and that includes the sample.
- The matrix has no line for a relation that others imply, though the layer's panel lists it.
- An edition needs a note to readers, at least one layer, and some difference from the edition before.
- Readers see a new name or summary with the next edition. A find's note is published with it.
- A reader cites one edition of each excavation at a time.
