# Who Gave Ground

A call carrier's negotiation book. Account managers record each offer and counteroffer in a two-way deal, by typing or by pasting a spreadsheet. The app values it as a whole, shows line by line who gave how much, and says when a partner's concession is canceled by another change. It does that by net value, which is only cash, and by margin, once a deal's costs have been typed or pasted under Costs. When a supplier reprices, "Use in other deals" there sets one cost in every open deal that has a different one. A commercial director approves a round before it can be marked as agreed. If a round is corrected or a cost is changed, the history shows what changed and what it replaced. NOTES.md has the rules.

    ADMIN_EMAIL=you@example.com ADMIN_PASSWORD=… stet run    # serves it at http://127.0.0.1:8080
    stet test                                                # needs Node 22.15 or later

Sign in as that admin, and invite your account managers and a commercial director under People. `stet run` prints each invitation's link in place of mailing it. With no settings the server starts, but nobody can sign in. An admin gives out roles, so could make themselves a second account as a director. Admins can also demote or disable each other.

Destinations match whatever their capitals, spacing, common punctuation and Latin accents. Other respellings, such as "Ivory Coast" for "Côte d'Ivoire", show as one line dropped and another added.

So that a round's minutes aren't taken for costs, a pasted sheet of costs is refused whole if any row but its heading has a digit in its fourth cell. That rule has two limits. A supplier such as "Tele2" there is refused too, and minutes with nothing after them may be read as costs.

## What's proved
About net value, for any two rounds that list each destination once in each direction:
- A line's amount is its minutes times its rate, to the nearest cent, and the net value is what they pay less what we pay.
- Every line that was added or dropped, and every change of a rate or of minutes, is listed once, and nothing else is. A line is compared only with the one for the same destination and direction.
- Each listed change is valued to the cent, a rate on the minutes as they were and minutes at the new rate. They add up exactly to the change in net value.
- What each side gave is the sum of its own changes, with none of the other's set against it. Each of the five verdicts is given just when those two figures call for it.
- If the partner's offer gives something on one line and gains us less than that as a whole, it's flagged. It's called canceled just when it gains us nothing, and it's never flagged unless they took something back.
- A worse rate for us, selling fewer minutes or buying more is never counted as ground that the partner gave by net value.

About margins, for any rounds and any costs:
- A line's margin is its amount less its cost amount if they send, and the reverse if we send, each to the nearest cent. Selling below cost, or buying above it, is never a gain. A line has the cost that's listed for its destination and direction, and no other.
- A round has a margin just when every line has a cost, and it's the sum of all their margins.
- Two rounds are compared by margin just when both have one. It's the same changes as by net value, each valued to the cent at one set of costs, and they add up exactly to the change in margin. The same proved sums then give what each side gave, and the verdict.

About every change that the server saves, including any kind that's added later. These are also checked as it's saved:
- Only a commercial director approves a round or sends it back, and never approves one that they recorded or altered.
- An approval doesn't outlast any change to its round, to the cost of one of its lines or to the deal's details, and doesn't pass to the next round. Whoever changes such a cost has altered the round. No other change of costs takes away an approval or a request.
- Only the latest round is agreed, and only while it's approved. An agreed deal's terms, costs, status and earlier rounds never change.
- Closing a deal takes away its approval. It then takes only comments, until it's reopened as it was.
- Only an account manager or an admin asks for approval, or changes a deal's terms, its costs, its status or who looks after it. A viewer changes nothing in the book.
- A round that's recorded or corrected lists each destination once in each direction.
- A deal has up to 2,000 costs, one for each destination and direction, and its currency doesn't change while it has any.
- A change of costs keeps each old and new cost with its entry, and those are never altered or removed.
- New terms, a new cost for a line of the latest round, an objection, closing and reopening each raise the deal's revision. That's the number by which an old screen is told from a new one.
- A replaced round is kept as it was, and no round joins a deal's past in any other way. The rounds run from 1 to the latest, with no gap.
- A correction keeps the whole round as it stood just before, and the offer that took its place. Neither is ever altered or removed. The changes between the two add up exactly to the change in net value that the history gives.
- Each change to a deal adds to its history, and no entry is altered or removed. Entries, rounds, reviews and agreements bear the name of whoever made them, and the time.
- An entry names the step that was taken, with the right net values and margins. One for a correction, or for a change of costs or details, says whether an approval was lost. No entry says that its change also cleared a request for approval or an objection.

About today's screens and actions, on the server:
- A deal's screen is sent the terms and costs of the very round and revision that it will decide on, and the lines of the round before, or of the earlier one that it asked for.
- A correction's screen is sent the two offers that were kept for that entry, with the round's number and the currency of the time.
- The screen for a change of costs is sent the costs and the margins that were kept for that entry.
- Saving costs sets those that were sent, and no others. Each is sent with the figure that it's meant to replace, and never replaces a different one.
- A save that changes no cost changes nothing. One that changes no cost of the latest round leaves that round and the revision alone.
- The dialog for using a cost in other deals is sent that deal's own cost, and just the open deals in its currency that have a different one for the destination and direction, each once and with its present cost.
- Confirming succeeds only if that cost and that list of deals, with their costs, are still right. Each listed deal then has the new cost under its own spelling, with no other cost changed, gained or lost, and gets one entry in its history. No other deal changes or gets an entry, including the one that the cost came from and any in another currency.
- Recording, asking, approving, sending back, agreeing, closing and reopening succeed only if the round and the revision that the screen sent are the deal's current ones. Code that's added later has to make that check too.
- An approval or an agreement that the rules allow is never refused, and changes no other deal.
- A recorded or corrected round is saved as it was sent. A correction that changes nothing but its destinations' spacing leaves the deal alone. What counts as spacing is only tested.

These gaps apply to all of the above:
- Which spellings count as one destination is only tested. That decides which lines are compared, which cost a line has, and which deals "Use in other deals" finds.
- The proofs trust Stet's store and accounts, such as for who is calling. They say nothing of a call that panics or runs out of time.
- They don't cover what an earlier release saved. An older correction has no terms kept. An older round may have two spellings of one destination, and its changes are then proved to add up, but not to be paired rightly. A new release checks only that each deal's rounds run from 1 to its latest, and won't start if they don't.

## What's only tested
- All that the page shows and sends: figures, verdicts in words, tables and their order, drawings, pasting and downloads. That includes passing the right costs and the right two rounds, or a correction's two offers, to the proved sums, which the server also does for the book and the list of rounds.
- That the form for costs offers every line that lacks one, and sends each cost with the figure that its user saw. That a change of currency while it's open stops the save.
- The names, margins and warnings in the dialog for using a cost in other deals, and that it confirms the very list that it shows.
- That Enter in a field saves no round, costs or details, and that figures and names are whole at each width of window. Both are tried only in Chromium and in Stet's simulated browser.
- That no name reorders the words around it. One message is Stet's own, and a direction override in a name still scrambles it: the one under a field that a colleague changed while you were editing it.
- That the other allowed steps do work, and which stage a deal is shown at. src/negotiation.tests plays generated steps against a plain model.
- That nothing can be read without an account, who may manage people, and that only an admin can learn someone's email address.
- The limits on a round's date, lines and figures, and on a cost's figure, which are checked on every call. So is the rule that only an admin sets someone else's name.
- Old screens in the page, signing in again under one, people acting at once, lost replies, crashes and restarts. test/largest.py puts the largest rounds, a hundred corrections, a hundred changes of 2,000 costs and a book of 150 deals through the built server, and uses one cost in 150 others, and then in too many. It prints how long they take, but doesn't fail on that.

## Finding your way
- share/ has the sums, which the server and the page both use. Start with terms.stet and changes.stet, and then costs.stet and margins.stet. spelling.stet says which names are one destination.
- src/ is the server. negotiation.stet has a deal's steps, access.stet says who may take them, and state.stet holds every change to rules.stet. Everyone may read every deal, so no table is `Private`.
- site/ is the page, which starts in site/src/app.stet. Its scenes are in src/, in the .tests files.

The page uses Stet's look, data_table, dialog, menus, combobox and toasts. It leaves three parts that might have fit:
- data_table's grid, for editing a round or costs. It hands over a cell at a time and refuses one that doesn't fit, while those are saved whole. A form's draft can hold half-typed lines, outlasts a reload and merges a colleague's correction.
- A form's own merge (`calls.Edit`), for costs. It sends the whole list twice, and the form may offer 500 lines for each round beside 2,000 costs. So the form sends only what was entered, each with the cost that it replaces, and asks about clashes itself.
- diff_view, for comparing rounds. It marks changed text, and what matters here is what each change is worth.

Using a cost in other deals rewrites them all in one change, so other saves wait for it. With 150 deals of 2,000 costs each it takes about a second, or about ten if every destination is 80 four-byte characters. One saved change may write at most 160 MiB, which is room for about 190 of those largest deals. A use that's over the limit changes no deal, and the dialog says that it's too large.

After a change to the saved types, run `stet accept`. `stet release` writes the server, with the page in it, to out/. Once a round has been corrected or a cost has been saved, a release that doesn't keep those refuses to start on that data (`stet doc STORE-MIGRATIONS.back`).

## Putting it online
Stet's pages are experimental.

For a hosting service, run `stet release --verify --target x86_64-linux-gnu` and then `stet deploy docker`, which adds a Dockerfile and out/backup. Ship everything in out/, and give it these settings. `stet doc DEPLOY BACKUPS` has the rest.
- HOST=0.0.0.0 serves other machines, and PORT is 8080 by default. HOSTS lists the names that people call it by, separated by commas, such as notes.example.com or a router's nas.lan or nas.fritz.box. The server refuses any other, apart from an address or a local name such as localhost.
- STET_BEHIND_PROXY=https says that a proxy in front of it handles TLS. With no proxy, as on a local network, set it to `none`. Passwords and cookies then travel unencrypted.
- DATA is the folder that it saves in, which has to be on a disk that lasts. After the first start, set DATA_THERE=1, so that it won't start empty if that disk is missing. Back it up with `out/backup --from FOLDER --to NEW_FOLDER`, and never with cp.
- ADMIN_EMAIL and ADMIN_PASSWORD add an admin. Use an address that's yours, since its mail can reset the password. If no admin can sign in, a new address adds another.
- SMTP is the mail relay's HOST:PORT, and SMTP_LOGIN is user:password@HOST if it needs a login. MAIL_FROM is the sender's address, and SITE_URL is where a mail's links lead.
