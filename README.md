# Post Quem

An excavation record that carries date limits up through layers of soil, and shows which conclusions a newly dated find overturns. A coin sealed beneath a floor means that the floor can't be older than the coin.

- **Excavators** record layers, which lie on which, which are the same (a correlation), finds and conclusions. As they type a find or a correlation, they see the dates that it would move and the conclusions that it would overturn. They can correct a layer's number from its panel, until that layer is published.
- **The city archaeologist** opens excavations, reviews what has changed, publishes editions and gives out roles. One can demote or disable another.
- **Readers** need no account. They get the sequence as a Harris matrix, each layer's earliest date with its chain of evidence, and what has changed since any earlier edition, and why. They're told which dates and overturned conclusions rest on correlations. They can try a find of their own in any layer. With an account, they can mark the edition that they cite, and are warned when its dates change, or its layers or conclusions go.

The journal credits each change to the name that its author had then, and a team member can't change their name to a colleague's. Names that only look alike, or that were already the same on joining the team, aren't caught.

## Starting it
It's written in Stet. Its tests and `stet run --watch` need Node 22.15 or later, and the scripts in test/ need Python 3 and Chromium.

    ADMIN_EMAIL=you@example.com ADMIN_PASSWORD=… stet run --watch

Open http://127.0.0.1:8081, sign in with those, and press "Load a sample excavation". It asks first, since the sample is public and can never be removed. Mail is printed, and not sent. The server also starts with no settings, but then nobody is in charge.

    stet prove --thorough
    stet test --thorough --scripts

Start reading at share/sequence.stet and share/dating.stet, which the page and the server both use. src/state.stet has what's saved and its rules, and src/access.stet says who may see what. The page is in site/src/, and src/screens/ tests it. NOTES.md lists the rules and the open questions.

## What's proved
Two gaps apply throughout:
- The proofs cover what's worked out and saved. How the page reads what's typed, and how it words and shows the answers, is only tested.
- The proofs know a layer only by its number. If a removed or corrected layer's number is given to another, a comparison of editions can take the two for one layer. That a form which was already open doesn't save to the wrong one is only tested.

About dates, for any record. A deposit is a layer together with all those that are correlated with it, directly or through others.
- A layer's date is the latest year of any find in or beneath its deposit, leaving out those marked as intrusive. It has no date only if there's no such find. So no layer is dated earlier than one that it lies on, and the layers of one deposit have the same date.
- The evidence for a date is such a find, and an unbroken chain of layers down to it, in which each step is a recorded relation or correlation.
- A conclusion is overturned exactly when its layer's date is after the year that it needs. The evidence against it is the evidence for that date.
- A date rests on correlations exactly when, with no correlations at all, the layer would have an earlier date or none. The date that it would then have is right. A conclusion's overturning rests on them exactly when it would then stand (share/reliance.stet).
- Adding a correlation, or taking one out, changes no relation and no other correlation.

About correcting a layer's number (share/renumbering.stet and src/layers.stet):
- An accepted correction gives the new number to the layer and to its relations, correlations, finds and conclusions. It changes nothing else in the record, and leaves nothing with the old number. A refused one changes nothing. That a crash can't save half of one is up to Stet's store, and is tested.
- A correction changes no layer's date, and no conclusion's standing. That each date also keeps its find and its chain is only tested.
- A layer whose number is in the latest edition is never given another.

About comparing two editions, or an edition and the working record (share/changes.stet, share/causes.stet and share/reasons.stet):
- The comparison lists just the layers that are in both and whose dates differ, once each, with the old and new dates.
- A risen date is put down to the find that now gives it. A fallen date is put down to just the finds that used to count for the layer and were later than its new date, or to all that counted if it now has no date. They come latest first, and then by number. That the panel names them all, and that Changes names three and says if there are more, is only tested.
- The reasons given for each of those finds are true, and none is needless. If the find was added or removed, that's the only reason. Otherwise the reasons together explain why it gives so late a date in only one of the two versions, and with any one left out they wouldn't. A relation is never called a correlation, or the other way round.
- The comparison lists just the conclusions that are overturned, and just those that stand again, as NOTES.md defines them. None comes twice, or is in both lists. One that's overturned in the later version is always listed, in its later wording, unless the earlier had it overturned already.

About every change that the server can make, which it also checks as it saves (src/state.stet and src/valid_state.stet):
- No layer or deposit of a working record or an edition comes to lie above itself, no layer is correlated with itself, and every relation, correlation, find and conclusion refers to layers that are there. The search that refuses a relation or a correlation finds every new loop, and only real ones. That changes take effect one at a time is up to Stet's store, and is tested with excavators who save at once.
- No find's or conclusion's number is given out twice, so one that was published and then removed never comes back. But an edit keeps its number, so an excavator can rewrite a find as a different object.
- Only the team changes a working record. Each change adds to its journal, whose entries are never altered. A new one holds its author's account, and the name that they had then. What an entry says, and that the journal shows that name, are only tested.
- Only a city archaeologist opens, renames or publishes an excavation. An edition is never changed or removed, and editions are numbered from 1 without a gap.
- A new edition holds the working record, name and summary as they stood. The sample's first two editions are exempt, since they're fixed data.
- Nobody changes what someone else cites, and only a published edition can be cited.

Those proofs start from a new server. What another release saved is checked when the server starts instead: for loops, missing layers, gaps between editions, numbers that could be given out again, and citations of editions that aren't there. The sample's loops, layers and numbers are checked as it's loaded.

About the calls that the page makes:
- Publishing is refused if the record has been changed since the review, or the name or summary isn't the one that was reviewed, or the note was written about another version. That the page tells the server which version it showed and which the note was begun at, and that every edition or change of name makes a new version, are only tested.
- Every published edition is sent with its number, record, name and note as they were saved, and an excavation's list of editions has them all. That this needs no account, and that the first screen shows each excavation's latest edition, are only tested.
- A reader is sent no citation but their own. If a citation's four counts are all zero, the latest edition still has each of the cited one's layers, with the same date, and each of its conclusions, though perhaps revised. That the right editions are compared, the exact counts of what's removed and withdrawn, and the warning are only tested.
- The number that's offered for a new layer is higher than any in the working record or an edition. It can be one that a correction has just freed.
- Unpublished names, records and journals make no difference to what a reader or a visitor is sent when they read, cite an edition or change their name. A reader who tries one of the team's calls always gets the same refusal. This covers the calls that src/privacy.stet lists, and says nothing of how long a reply takes.

The compiler also checks that only the rules and one function can look inside a working record, a journal, or an unpublished name or summary, and that function is proved to refuse anyone outside the team.

## What's only checked as it runs
- That only a city archaeologist sets someone else's name.

## What's only tested
- That a save is accepted when it should be and does what was asked, and that the two counts saved with an edition are right. Generated work is run on the server and on a plain model.
- That recording a new correlation and then withdrawing it leaves the whole record as it was, and that a chain has no correlation if relations alone lead to its find.
- That correcting a number and then correcting it back restores the record, and that a withdrawal which names a missing layer is refused.
- That no form saves to a layer which has taken a number since it was opened, until it has said so, and that colleagues' other saves don't stop it. Every form is tried online and offline, and generated corrections and removals are compared with a plain model.
- That a save is made once through lost replies and crashes, and doesn't undo someone else's.
- That the other routes, such as those for accounts and those that refuse anyone but a city archaeologist, tell nothing of unpublished work, and that the team's saves copy none of it to where readers look. Two scenes are played with and without such work, and all the outsiders' replies are compared.
- That only a city archaeologist gives out roles or sees email addresses.
- That a team member is refused a colleague's name, even if two ask for one at once.
- That the review and each comparison show every new or edited description, note, name and summary.
- How reasons and amendments are worded, and that no change to one part of a layer, find or conclusion is hidden by a change to another.
- Everything on the page, including the layout of the matrix, and how years are read and written.
- Size. A script records 1,000 layers and 400 finds on the built server. Another writes off 300 coins beneath 3,000 layers, and times the comparison in Chromium, where it opens in 3 or 4 s. Two more record 500 correlations among 3,000 layers. A save takes about 10 ms, and the comparison opens in under 2 s for two joined columns, or about 5 s if all 500 are a reason for most dates. Another corrects the number of a layer with 3,000 relations, and of one with 500 correlations, each in under half a second. Other tests check that comparing two versions takes little more work than dating them. Each save writes the whole record, each edition keeps a copy in memory, and each screen loads it, so a much larger site would be slower.

## Stet's parts
The page uses the look, data_table, zoomable, tabs, dialog, menus, toasts, combobox with MultiSelect, drafts, relative_time, avatar and icons. These might have fitted, and were left:
- tree_view, since a layer can lie under several others, so a sequence isn't a tree.
- diff_view, since readers need dates grouped by their cause, and not changed lines of text. A name or a summary is shown whole, before and after, so that it's read as it will be published.
- panes, since they fill a fixed height, and a matrix is read by scrolling the page.
- tooltips, since the few buttons that are only icons do as well with a `title`.

## Putting it online
Stet's pages are experimental.

For a hosting service, run `stet release --verify --target x86_64-linux-gnu` and then `stet deploy docker`, which adds a Dockerfile and out/backup. Ship everything in out/, and give it these settings. `stet doc DEPLOY BACKUPS` has the rest.
- HOST=0.0.0.0 serves other machines, and PORT is 8080 by default. HOSTS lists the names that people call it by, separated by commas, such as notes.example.com or a router's nas.lan or nas.fritz.box. The server refuses any other, apart from an address or a local name such as localhost.
- STET_BEHIND_PROXY=https says that a proxy in front of it handles TLS. With no proxy, as on a local network, set it to `none`. Passwords and cookies then travel unencrypted.
- DATA is the folder that it saves in, which has to be on a disk that lasts. After the first start, set DATA_THERE=1, so that it won't start empty if that disk is missing. Back it up with `out/backup --from FOLDER --to NEW_FOLDER`, and never with cp.
- ADMIN_EMAIL and ADMIN_PASSWORD add a city archaeologist. Use an address that's yours, since its mail can reset the password. If none can sign in, a new address adds another.
- SMTP is the mail relay's HOST:PORT, and SMTP_LOGIN is user:password@HOST if it needs a login. MAIL_FROM is the sender's address, and SITE_URL is where a mail's links lead.

An excavation's row is at version 2, and counts the changes to its name and summary. A new journal entry holds its author's name, records and editions hold correlations, and a working record lists the corrections and removals of its layers. Older rows are still read. A release from before any of those changes won't start on the new rows, so take a backup first if you may want to go back.
