# Who Gave Ground

This is a negotiation book for a telephone carrier. Carriers bargain over two-way deals, in which each delivers the other's calls. A partner may cut one rate and quietly take the money back on another line. So the app values each offer as a whole, shows line by line who gave how much, and says when a concession is canceled. Account managers record the offers, and a commercial director has to approve one before it can be marked as agreed.

- A **round** is one offer or counteroffer. Each of its lines has a destination, a direction, a number of minutes and a rate. Whoever sends the calls pays the other side.
- A round's **net value** is what the partner pays us, less what we pay them. It counts only that cash.
- A **cost** is our own figure for a minute to one destination. For calls they send, it's what the minute costs us to deliver. For calls we send, it's what we'd pay elsewhere. Each deal has its own costs.
- A round's **margin** is how much better off it leaves us at those costs. It's what we earn above cost on their calls, plus what we save on ours.

NOTES.md has the rules in full.

## Your first deal
Start the server from this folder. It keeps its data in data/, and these settings make you its first admin. Without them, nobody can sign in.

    ADMIN_EMAIL=you@example.com ADMIN_PASSWORD=a-long-password stet run

**1. Sign in.** Open http://127.0.0.1:8080, and sign in with that address and password. An admin can do all that an account manager can.

**2. Invite a director.** Under "People", enter the name Di and the address di@example.com, choose "Commercial director", and press "Invite". `stet run` prints her link in place of mailing it. Open the link in a private window, set a password, press "Sign in with it", and sign in there as Di.

**3. Open a deal.** In your own window, go to "Deals" and press "New deal". Enter Savanna Telecom as the partner, Q2 swap as the name, and any dates for the traffic. Then press "Open the deal".

**4. Paste our offer.** Press "Record round 1", and then "Paste from a spreadsheet". Paste these rows, whose cells are separated by tabs. In is for calls they send, and Out is for calls we send.

```
Poland Mobile	In	3000000	0.02
Kenya Mobile	Out	500000	0.11
Ghana Mobile	Out	80000	0.215
```

Press "Use these rows", and then "Save the round". Its net value is −$12,200.00.

**5. Paste their answer.** Do the same under "Record round 2", with these rows. The partner has cut Kenya's rate, and dropped Ghana.

```
Poland Mobile	In	3000000	0.02
Kenya Mobile	Out	500000	0.10
```

The net value is now $10,000.00, and the verdict by net value is "They gave ground".

**6. Paste the costs.** Press "Costs", "Edit the costs" and "Paste from a spreadsheet", and paste these rows. Then press "Use these rows" and "Save the costs".

```
Poland Mobile	In	0.015
Kenya Mobile	Out	0.12
Ghana Mobile	Out	0.29
```

**7. Read the verdicts.** The margin is $25,000.00, and the verdict by margin is "Their concession is canceled". The table under "What changed since round 1" shows why. Kenya's new rate gives us $5,000.00, but Ghana's calls will cost us $6,000.00 more elsewhere, so we're $1,000.00 worse off.

**8. Approve and agree.** Press "Ask for approval", and then "Send the request". Di finds the deal under "Waiting for you", opens it, and presses "Approve" and "Give my approval". Once the partner accepts, you press "Mark as agreed" and "It's agreed". That can't be undone.

The deal's history shows each of those steps. When a supplier reprices, "Use in other deals" on the "Costs" screen sets one cost in the other open deals that have a different one.

## Limits

### Sizes
- A round has 1 to 500 lines, and a deal has up to 2,000 costs. Minutes are whole, from 1 to 10 billion. A rate or a cost is from 0 to 100, with up to six decimals.
- The name of a partner, a deal or a destination has up to 80 characters, and a note has up to 2,000.
- A deal is in USD, EUR or GBP. The app converts nothing, so the book sorts amounts by their number.
- The largest deals have rounds of 500 lines and 2,000 costs, with 80 four-byte characters in every destination. The list of deals opens with 250 of those, and fails with 300.
- "Use in other deals" is one saved change, and other saves wait for it. In a browser, 150 deals of 2,000 costs took 2 seconds with ordinary names, and 7 to 11 with long Cyrillic ones. With the largest deals, four tries took 15 to 24 seconds, and four more still hadn't saved after 45 to 70.
- One saved change may write at most 160 MiB, which is about 190 of the largest deals. A use of a cost that's over that changes no deal, and the dialog says so.

### Spellings and pasted sheets
- Destinations match whatever their capitals and Latin accents, and whichever spaces or common punctuation stand between their words. The words have to be the same, so "Vietnam" doesn't match "Viet Nam", and "USA" doesn't match "U.S.A.". Such a respelling shows as one line dropped and another added. It needs its own cost, and "Use in other deals" misses it.
- A round's pasted sheet loses any columns after the fourth, with no warning.
- So that minutes aren't taken for costs, a pasted sheet of costs is refused if any row but its heading has a digit, of any script, in its fourth cell. A supplier such as "Tele2" there is refused too, and minutes with nothing after them may be read as costs. Further columns are otherwise left out.

### Working with colleagues
- A draft that's picked up later isn't stopped by a new round or a new currency, nor is an open correction stopped by a new currency.
- A new round's form keeps a figure that a colleague has since corrected.
- The history doesn't say when a change of cost, or any other change, clears a request for approval or a director's objection.
- Admins are trusted. One can demote or disable another, or give themselves a second account as a director.
- A disabled admin's invitations work until they're withdrawn or expire.

### Screens and older data
- On a touch screen, a round's form cuts minutes in the billions short.
- A name with a direction override scrambles one message, which is the one under a field that a colleague changed while you were editing it.
- A correction that an early release saved has only its two net values, and not the terms that it replaced.
- A round that an early release saved may have two spellings that now count as one destination. Those lines are paired in their order, which can give a false verdict.

## What's proved
`stet prove` proves these of the sums:
- A line's amount and its margin are right to the cent, and a round's net value and margin add up from its lines. A round has a margin just when every line has a cost.
- Between two rounds, each line that was added or dropped, and each change of a rate or of minutes, is listed once, and nothing else is. Each is valued to the cent. They add up exactly to the change in net value, and to the change in margin if both rounds have one.
- What each side gave is the sum of its own changes, and the verdict follows from those two figures. By net value, a partner's concession is flagged if the whole offer gains us less than it does, and never unless they took something back.

It proves these of every change that the server saves, including any kind that's added later. They're also checked as it's saved:
- Only a commercial director approves a round or sends it back, and never approves one that they recorded or altered. Only an account manager or an admin changes a deal in any other way, and a viewer changes nothing in the book.
- An approval doesn't pass to the next round. It doesn't outlast a change to its round, to the cost of one of its lines or to the deal's details, or the deal's being closed.
- Only the latest round is agreed, and only while it's approved. An agreed deal then takes only comments, as does a closed one until it's reopened.
- A new or corrected round lists each destination once in each direction, and so does a changed list of costs. The currency doesn't change while there are costs.
- A replaced round, the terms that a correction replaces, and each old cost are kept as they were.
- Each change to a deal adds to its history, which is never rewritten. An entry says who took which step and when, with the right figures.

It proves these of today's calls to the server:
- The screens for a deal, a correction and a change of costs are sent the terms and costs that were saved for them.
- Recording, asking, approving, sending back, agreeing, closing and reopening succeed only if the screen sent the deal's latest round and its current revision, which is a number that rises whenever the terms change. An approval or an agreement that the rules allow is never refused.
- A round is saved as it was sent. Saving costs sets just those that were sent, and never replaces a figure other than the one that each was meant to. A correction or a save of costs that changes nothing leaves the deal alone.
- "Use in other deals" lists just the open deals in that currency that have a different cost. It succeeds only if that list is still right, and then changes that one cost in those deals, and no other cost or deal.

The proofs have these gaps:
- Which spellings count as one destination, and what counts as mere spacing in a correction, is only tested. Spelling decides which lines are compared, which cost a line has, and which deals "Use in other deals" finds.
- They trust Stet's store and accounts, such as for who is calling. They say nothing of a call that panics or runs out of time.
- They don't cover what an earlier release saved. If an older round has a destination twice, its changes are proved to add up, but not to be paired or judged rightly. A new release checks only that each deal's rounds run from 1 to its latest, and won't start if they don't.

## What's only tested
`stet test` runs the tests, and needs Node 22.15 or later. These have tests and no proof:
- All that the page shows and sends is only tested, including pasting, downloads, drafts, and the margins and warnings in dialogs. So is passing the right rounds and costs to the proved sums, in the page and on the server, and sending each decision or cost with what its user saw.
- Tests show that the other allowed steps do work, and which stage a deal is at. src/negotiation.tests plays generated steps against a plain model, and src/first_deal.tests follows the example above.
- Tests show that nothing can be read without an account, who may manage people, and that only an admin can learn someone's email address. The limits on dates and figures, and the rule that only an admin sets someone else's name, are checked on every call.
- Enter in a field, the widths of windows, and names that run from right to left are tried only in Chromium and in Stet's simulated browser.
- Scenes try old screens, signing in again, people acting at once, lost replies, crashes and restarts.
- `stet test --scripts` also runs test/largest.py, which puts the largest rounds, lists of costs and uses of a cost through the built server. It prints how long they take, but doesn't fail on that.

## Finding your way
- share/ has the sums, which the server and the page both use. Start with terms.stet and changes.stet, and then costs.stet and margins.stet. spelling.stet says which names are one destination.
- src/ is the server. negotiation.stet has a deal's steps, access.stet says who may take them, and state_rules.stet holds every change to rules.stet. Everyone may read every deal, so no table is `Private`.
- site/ is the page, which starts in site/src/app.stet. Its scenes are in src/, in the .tests files. AGENTS.md says where a new test goes.

The page uses Stet's look, data_table, dialog, menus, combobox and toasts. It leaves three parts that might have fit:
- data_table's grid, for editing a round or costs. It hands over a cell at a time and refuses one that doesn't fit, while those are saved whole. A form's draft can hold half-typed lines, outlasts a reload and merges a colleague's correction.
- A form's own merge (`calls.Edit`), for costs. It sends the whole list twice, and the form may offer 500 lines for each round beside 2,000 costs. So the form sends only what was entered, each with the cost that it replaces, and asks about clashes itself.
- diff_view, for comparing rounds. It marks changed text, and what matters here is what each change is worth.

After a change to the saved types, run `stet accept`. `stet release` writes the server, with the page in it, to out/. Once a round has been corrected or a cost has been saved, a release that doesn't keep those refuses to start on that data (`stet doc STORE-MIGRATIONS.back`).

## Putting it online
Stet's pages are experimental.

For a hosting service, run `stet release --verify --target x86_64-linux-gnu` and then `stet deploy docker`, which adds a Dockerfile and out/backup. Ship everything in out/, and give it these settings. `stet doc DEPLOY BACKUPS` has the rest.
- HOST=0.0.0.0 serves other machines, and PORT is 8080 by default. HOSTS lists the names that people call it by, separated by commas, such as notes.example.com or a router's nas.lan or nas.fritz.box. The server refuses any other, apart from an address or a local name such as localhost.
- STET_BEHIND_PROXY=https says that a proxy in front of it handles TLS. With no proxy, as on a local network, set it to `none`. Passwords and cookies then travel unencrypted.
- DATA is the folder that it saves in, which has to be on a disk that lasts. After the first start, set DATA_THERE=1, so that it won't start empty if that disk is missing. Back it up with `out/backup --from FOLDER --to NEW_FOLDER`, and never with cp.
- ADMIN_EMAIL and ADMIN_PASSWORD add an admin. Use an address that's yours, since its mail can reset the password. If no admin can sign in, a new address adds another.
- SMTP is the mail relay's HOST:PORT, and SMTP_LOGIN is user:password@HOST if it needs a login. MAIL_FROM is the sender's address, and SITE_URL is where a mail's links lead.
