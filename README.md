# Post Quem

Post Quem is a web app for dating an excavation. A coin sealed beneath a floor means that the floor can't be older than the coin. The app carries such limits up through the layers of soil, and shows which conclusions a newly dated find overturns.

- **Excavators** record layers, finds and conclusions. They say which layer lies on which (a *relation*), and which two are the same (a *correlation*). Layers that are joined by correlations are one *deposit*.
- **The city archaeologist** opens excavations, gives out roles, and publishes the team's work as numbered editions. One can demote or disable another.
- **Readers** need no account. They see each layer's earliest date with its chain of evidence, and which dates have changed between editions, and why. They can also try a find of their own in any layer. With an account, they can mark the edition that they cite.

## Try it
You need Stet, and Node 22.15 or later. Start the server from this folder. It saves in data/, and prints mail instead of sending it.

    ADMIN_EMAIL=you@example.com ADMIN_PASSWORD=trowel-and-brush stet run --watch

1. Open http://127.0.0.1:8081, press **Sign in**, and sign in with that address and password.
2. Press **Load a sample excavation**, and then **Load it**. The sample is public and can never be removed, so don't load it on a real server.
3. Press **Working record**, and then **Record a find**. Enter `As of Nero` for what it is, `119` for its layer and `AD 64` for its year. The form says "This would move 2 dates and overturn 1 conclusion." That conclusion is "The street was laid out within a few years of the conquest."
4. Press **Save find**, and then **Review and publish**. Three conclusions are overturned, since the sample came with unpublished work that overturns two.
5. Type a note to readers, and press **Publish edition 3**. You now see what any reader will: the dates that changed, the conclusions that fell, and the find behind each.

## Working on it
The server is in src/, the page is in site/src/, and the dating that both use is in share/. Start with share/record.stet, which says what a record holds, and then share/dating.stet. NOTES.md has the program's rules, and AGENTS.md says what to keep in mind when you change it.

These two commands check everything. The scripts in test/ need Python 3 and Chromium.

    stet prove --thorough
    stet test --thorough --scripts

## What's proved
The proofs cover what's worked out and saved, and not the page. They know a layer only by its number, so they can't tell two layers apart if one took the other's number.

**Dates**
- A layer's date is the latest year of any find in or beneath its deposit, leaving out finds that slipped in later. Its evidence is such a find, and an unbroken chain of layers down to it.
- A conclusion is overturned exactly when its layer's date is after the year that it needs.
- A date or an overturning is found to rest on correlations exactly when it would be different without them.
- Correcting a layer's number moves everything that's attached to the layer, and changes no date. A layer of the latest edition keeps its number.

**Comparing two versions**
- The comparison lists just the layers that are in both and whose dates differ. It lists just the conclusions that are overturned or stand again, as NOTES.md defines them.
- A risen date is put down to the find that now gives it, and a fallen date to the later finds that used to count. The reasons given for each find are true, and none is needless.

**Every save**
- No layer or deposit ever comes to lie above itself. The search for a loop finds every new one, and only real ones.
- Nothing refers to a missing layer, and no find's or conclusion's number is given out twice.
- Only the team changes a working record. Each change adds an entry in its author's name to the journal, and no entry is ever altered.
- Only a city archaeologist opens, renames or publishes an excavation. Editions are numbered without a gap, and are never changed or removed. Each holds the work as it stood, apart from the sample's first two.
- Nobody changes what someone else cites, and only a published edition can be cited.

These proofs start from a new server. Data that another release saved is checked at the start instead, for loops, missing layers, bad numbers and bad citations.

**The page's calls**
- Publishing is refused if the record has changed since the version that the page says was reviewed, or if the name or summary isn't the reviewed one. It's also refused if the page says that the note was begun at another version.
- Editions are sent to readers as they were saved. Unpublished work makes no difference to what a reader or a visitor is sent by the calls that src/privacy.stet lists. Nothing is proved about how long a reply takes.
- A reader is sent no citation but their own. If its counts are all zero, the later edition still has every layer, date and conclusion of the cited one.
- The number that's offered for a new layer is higher than any in the working record or an edition.

That only a city archaeologist sets someone else's name isn't proved, but is checked on every save.

## What's only tested
- Everything on the page is only tested, including the drawing of the sequence, how years are read, and how reasons, amendments and journal entries are worded.
- A save is accepted when it should be, and does what was asked. The counts that are saved with an edition are right. Generated work is run on the server and on a plain model, and the two are compared.
- Saves take effect one at a time and only once, even through races, lost replies and crashes. None silently undoes someone else's.
- An open form doesn't save to a layer that has since taken one of its numbers, until it has warned of that.
- The page tells the server which version was reviewed, and a new name, summary or edition makes a new version. A reader's counts compare the right editions.
- A chain has no correlation if relations alone lead to its find. Withdrawing a new correlation, or correcting a number back, restores the record.
- Only a city archaeologist gives out roles or sees email addresses, and the routes that the proof leaves out tell nothing of unpublished work.
- The scripts in test/ run sites of about 3,000 layers on the built server. A save takes about 10 ms, and the slowest comparison opens in about 5 s.

## Known limits
- A title in capitals can run out of its box in the drawing.
- The overview and the table of layers don't say what rests on correlations.
- A reason names a find that's been identified anew only by its new title.
- A reader who joins the team may share a colleague's name.
- After layer 999,999, the number that's offered for a new layer is refused.
- In a field for several layers, a comma separates them, so "1,003" is layers 1 and 3.
- An unpublished note to readers stays in the browser after signing out.
- Each save writes the whole record, and each screen loads it, so a much larger site would be slow.

## Stet's parts
The page uses Stet's look and most of its ready-made parts. It leaves out tree_view, since a layer can lie under several others, and diff_view, since readers need dates grouped by cause and not changed lines. It leaves out panes, since the drawing is read by scrolling the page, and tooltips, since a `title` does as well for its few icon buttons.

## Putting it online
Stet's pages are experimental.

For a hosting service, run `stet release --verify --target x86_64-linux-gnu` and then `stet deploy docker`, which adds a Dockerfile and out/backup. Ship everything in out/, and give it these settings. `stet doc DEPLOY BACKUPS` has the rest.
- HOST=0.0.0.0 serves other machines, and PORT is 8080 by default. HOSTS lists the names that people call it by, separated by commas, such as notes.example.com or a router's nas.lan or nas.fritz.box. The server refuses any other, apart from an address or a local name such as localhost.
- STET_BEHIND_PROXY=https says that a proxy in front of it handles TLS. With no proxy, as on a local network, set it to `none`. Passwords and cookies then travel unencrypted.
- DATA is the folder that it saves in, which has to be on a disk that lasts. After the first start, set DATA_THERE=1, so that it won't start empty if that disk is missing. Back it up with `out/backup --from FOLDER --to NEW_FOLDER`, and never with cp.
- ADMIN_EMAIL and ADMIN_PASSWORD add a city archaeologist. Use an address that's yours, since its mail can reset the password. If none can sign in, a new address adds another.
- SMTP is the mail relay's HOST:PORT, and SMTP_LOGIN is user:password@HOST if it needs a login. MAIL_FROM is the sender's address, and SITE_URL is where a mail's links lead.

A new release reads what older ones saved, but an older one may not start on newer data. So take a backup before you upgrade.
