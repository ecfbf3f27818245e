# Who Gave Ground

A call carrier's negotiation book. Account managers record each offer and counteroffer in a two-way deal, by typing or by pasting a spreadsheet. The app values it as a whole, shows line by line who gave how much, and says when a partner's concession is canceled by another change. A commercial director approves a round before it can be marked as agreed. NOTES.md has the rules, and the open questions.

    ADMIN_EMAIL=you@example.com ADMIN_PASSWORD=… stet run    # serves it at http://127.0.0.1:8080
    stet test                                                # needs Node 22.15 or later

Sign in as that admin, and invite your account managers and a commercial director under People. `stet run` prints each invitation's link in place of mailing it. With no settings the server starts, but nobody can sign in. An admin gives out roles, so could make themselves a second account as a director. Admins can also demote or disable each other.

## What's proved
About the sums, for any rounds:
- A line's amount is its minutes times its rate, to the nearest cent, and the net value is what they pay less what we pay.
- The listed changes add up exactly to the change in net value, including destinations added or dropped. So does what they gave, less what we gave.
- A rate that's worse for us is never counted as ground that the partner gave. An offer counts as a concession, whole or partly canceled, just when its maker is worse off for it.

About every mutation, including any that's added later:
- Only a commercial director approves a round, in their own name, and never one that they recorded or altered.
- An approval doesn't outlast any change to its round or to the deal's details, and doesn't pass to the next round.
- Only the latest round is agreed, and only while it's approved. An agreed deal's terms and status never change.
- Only an account manager or an admin changes a deal's terms, its status or who looks after it.
- A replaced round is kept as it was. Each change to a deal adds to its history, under the name of whoever made it, and no entry is altered or removed.

Approving and agreeing succeed only if the round and the revision that the screen sent are the deal's current ones, and new terms always make a new revision.

## What's only tested
- Which line is paired with which, checked against a plain model on generated rounds.
- All that the page shows and sends: figures, tables, drawings, pasting and downloads. So is the choice of the two rounds to compare, and what a history entry says.
- That the allowed steps do work, that nothing can be read without an account, and who may comment, send a round back or manage people.
- Old screens, people acting at once, lost replies, crashes and restarts. test/largest.py puts the largest rounds through the built server.

## Finding your way
- share/ has the sums, which the server and the page both use. Start with terms.stet and changes.stet.
- src/ is the server. negotiation.stet has a deal's steps, access.stet says who may take them, and state.stet holds every change to rules.stet. Everyone may read every deal, so no table is `Private`.
- site/ is the page, which starts in site/src/app.stet. Its scenes are in src/, in the .tests files.

The page uses Stet's look, data_table, dialog, menus, combobox and toasts. It leaves two parts that might have fit:
- data_table's grid, for editing a round. It hands over a cell at a time and refuses one that doesn't fit, while a round is saved whole. A form's draft can hold half-typed lines, outlasts a reload and merges a colleague's correction.
- diff_view, for comparing rounds. It marks changed text, and what matters here is what each change is worth.

After a change to the saved types, run `stet accept`. `stet release` writes the server, with the page in it, to out/.

## Putting it online
Stet's pages are experimental.

For a hosting service, run `stet release --verify --target x86_64-linux-gnu` and then `stet deploy docker`, which adds a Dockerfile and out/backup. Ship everything in out/, and give it these settings. `stet doc DEPLOY BACKUPS` has the rest.
- HOST=0.0.0.0 serves other machines, and PORT is 8080 by default. HOSTS lists the names that people call it by, separated by commas, such as notes.example.com or a router's nas.lan or nas.fritz.box. The server refuses any other, apart from an address or a local name such as localhost.
- STET_BEHIND_PROXY=https says that a proxy in front of it handles TLS. With no proxy, as on a local network, set it to `none`. Passwords and cookies then travel unencrypted.
- DATA is the folder that it saves in, which has to be on a disk that lasts. After the first start, set DATA_THERE=1, so that it won't start empty if that disk is missing. Back it up with `out/backup --from FOLDER --to NEW_FOLDER`, and never with cp.
- ADMIN_EMAIL and ADMIN_PASSWORD add an admin. Use an address that's yours, since its mail can reset the password. If no admin can sign in, a new address adds another.
- SMTP is the mail relay's HOST:PORT, and SMTP_LOGIN is user:password@HOST if it needs a login. MAIL_FROM is the sender's address, and SITE_URL is where a mail's links lead.
