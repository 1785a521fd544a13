# Notes

## Open questions
- **What is a conclusion?** The brief says that a find can overturn one, but not what one is. Here it's a statement that rests on a layer having been laid down by some year, such as "The shop burned in Boudica's revolt", which needs layer 118 to be there by AD 61. Finds only give earliest dates, so that's the only kind that they can overturn.
- **Is "published" public?** Here it is: an edition can be read with no account.
- **Do excavators belong to one excavation?** Here they don't. The city has one team, and any excavator may work on any excavation.

## Rules that must always hold
### Who may see and do what
- Anyone, signed in or not, may read every published edition, and compare it with earlier ones.
- Anyone may join, and becomes a reader. Readers and visitors see nothing that's unpublished: no working record, no journal, and no excavation that has no edition.
- Only excavators and city archaeologists see or change a working record.
- Only a reader themselves sees or changes which editions they cite.
- Only a city archaeologist opens an excavation, publishes an edition, gives out roles or sees email addresses.

### The record
- No layer ever lies above itself through other layers, even when two excavators save at once.
- A layer's earliest date is the latest given by any find in or beneath it, ignoring finds marked as having slipped in later. With no such find, it has no date.
- Every date comes with its evidence: one find, and an unbroken chain of layers down to it.
- A conclusion is overturned exactly when its layer's earliest date is after the year that the conclusion needs.
- Every find, conclusion and relation belongs to layers that are in the record.
- Nobody's save silently undoes someone else's.
- Every change to a working record is in its journal, with who made it, and the journal is never rewritten.

### Editions
- A published edition never changes and is never removed.
- An edition holds just what the city archaeologist was looking at when they published it.
- Readers are shown every layer whose date differs between two editions, and each has a reason.

## Other rules that a user would notice
- A year is written as AD 120, 120 or 55 BC, and CE and BCE are understood too. There's no year 0, and a find's year can't be in the future.
- Of two finds from the same year, the one that was recorded first is given as the evidence.
- A conclusion stands if its layer's date is the very year that it needs, or if the layer has no date. One that's already overturned can be recorded, with a warning.
- A conclusion that new dates overturn is reported even if the same edition revises or withdraws it.
- A layer that's new in an edition is listed among the amendments, and doesn't count as a changed date.
- A layer's number and a site code can't be changed. Finds are numbered as they're recorded, and no number is used twice.
- A layer can only be removed once it has no relations, finds or conclusions. An excavation is never removed, and that includes the sample.
- The matrix has no line for a relation that others imply, though the layer's panel lists it.
- An edition needs a note to readers, at least one layer, and some difference from the edition before.
- Readers see a new name or summary with the next edition. A find's note is published with it.
- A reader cites one edition of each excavation at a time.
