# Notes

## Open questions
- **What is a conclusion?** The brief says that a find can overturn one, but not what one is. Here it's a statement that rests on a layer having been laid down by some year, such as "The shop burned in Boudica's revolt", which needs layer 118 to be there by AD 61. Finds only give earliest dates, so that's the only kind that they can overturn.
- **Is "published" public?** Here it is: an edition can be read with no account.
- **Do excavators belong to one excavation?** Here they don't. The city has one team, and any excavator may work on any excavation.

## Rules that must always hold
### Who may see and do what
- Anyone, signed in or not, may read every published edition, and compare it with earlier ones.
- Anyone may join, and becomes a reader. Readers and visitors see nothing that's unpublished: no working record, no journal, and no excavation that has no edition.
- Only excavators and city archaeologists see or change a working record.
- Only a city archaeologist opens an excavation, publishes an edition, gives out roles or sees email addresses.

### The record
- No layer ever lies above itself through other layers, even when two excavators save at once.
- A layer's earliest date is the latest given by any find in or beneath it, ignoring finds marked as having slipped in later. With no such find, it has no date.
- Every date comes with its evidence: one find, and an unbroken chain of layers down to it.
- A conclusion is overturned exactly when its layer's earliest date is after the year that the conclusion needs.
- Every find, conclusion and relation belongs to layers that are in the record.
- Nobody's save silently undoes someone else's.
- Every change to a working record is in its journal, with who made it, and the journal is never rewritten.

### Editions
- A published edition never changes and is never removed.
- An edition holds just what the city archaeologist was looking at when they published it.
- Readers are shown every date that differs between two editions, and each has a reason.
