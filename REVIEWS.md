# Reviews

## 2027-01-09, at c912b97
I ran the built server, by its calls and in Chromium. Besides the bugs below, these all came out right:
- "Use in other deals": 60 random uses over 25 deals against sums worked out separately, a list of 1,200 deals, a double click, eight confirmations at once, and a colleague's change while its dialog, the form for costs or an approval dialog was open.
- Killing the server during a confirmation, and sending it again. All the deals changed or none did, each with one entry.
- A stranger, a viewer, a director and a disabled account, and inviting someone who has an account.
- The totals under "What changed" from 390 to 1,920 pixels wide and in print styles, figures typed in four languages, two corrections at once, odd names and dates, and a download.

### Bugs, worst first
**1. A round's sheet is taken as costs if its rates have a currency sign, so minutes become costs.**
- Input: in a round we send 50,000 minutes to Kenya Mobile at 0.10 and 80,000 to Ghana Mobile at 0.215, with costs of 0.12 and 0.29. Under "Edit the costs", paste these tab-separated rows, and save:

      Destination	Direction	Minutes	Rate
      Kenya Mobile	Out	50,000	$0.10
      Ghana Mobile	Out	80,000	$0.215

- Right answer: the sheet is refused, as it is without the `$`. NOTES.md says "a rate in the fourth refuses the sheet, since a round's minutes would be read as costs".
- What it did: it filled in costs of 50 and 80 with no warning, and saved them. The margin went from $7,000.00 to $8,877,800.00. Rates such as `0.1033333` or `0.10 USD` get through too. It needs every row's minutes to be at most 100,000, with the thousands marked.

**2. Enter in a checkbox saves the list of costs, which can take away an approval.**
- Input: on a deal whose round is approved, open "Edit the costs", and change the cost of one of its lines from 0.12 to 0.1. Open the table's "Direction" filter, click "We send", and press Enter. A checkbox under "Columns" does the same.
- Right answer: nothing is saved. NOTES.md says "Enter in a field never saves a round, or the list of costs".
- What it did: it saved the form and went to the deal, whose history said "That took away its approval". Putting the cost back can't restore that.

**3. With long names, confirming "Use in other deals" misses the ticket's ten seconds, and can fail altogether.**
- Input: the ticket's case 6, which is 150 deals with 2,000 costs and rounds of 500 lines, confirmed in the browser on an otherwise idle machine with 8 cores.
- Right answer: all 150 change in under ten seconds. README.md says that the longest names take about ten.
- What it did, from the press to "150 deals were changed":

  | Every destination is like | Time |
  |-|-|
  | "Côte d'Ivoire - Mobile 499" | 2 s |
  | "Российская Федерация - Мобильные МегаФон 0499" | 7 to 8 s. With 250 deals, 9 to 20 s |
  | 76 Cyrillic letters and four digits | 10.2 and 10.5 s |
  | 76 of "𝔸" and four digits | 15 to 24 s in four tries. In four more, it still wasn't saved after 45 to 70 s |

  In three of the four that failed, nobody else was saving. The page said "The server isn't answering", and after the longest wait, "This may or may not have been saved". Where I checked, no deal had changed. A colleague's comment waited up to ten seconds behind a confirmation. Only the first two kinds of name are likely in a real book.

### For the owner to decide
I tried each of these. None breaks a written rule.
- **A reopened deal shows its margin at the old price.** "Use in other deals" leaves closed deals out, and nothing warns whoever reopens one. It's the open question in NOTES.md.
- **A request for approval can vanish without its maker being told.** Bo asks for approval, and Ann uses a cost in Bo's deal. Only Ann's dialog says that the request will be lost. The deal is then in nobody's "Waiting for you", and its history still shows the request, with nothing to say that it was dropped.
- **A deal that spells the destination with a space more is missed.** "Vietnam Mobile" doesn't match "Viet Nam Mobile", nor does "USA" match "U.S.A.", so the dialog lists neither. README.md's "whatever their … spacing, common punctuation" reads as if they'd match.
- **A draft that's picked up later isn't stopped by what changed meanwhile,** as an open form is.
  - Type a cost in a USD deal that has none, and leave. A colleague changes the deal to EUR. Come back, and one press saves the figure in euros. Only the heading shows it.
  - Begin round 2, and leave. A colleague records round 2, with a new line. Come back and press "Continue here", and one press saves it as round 3, with that line dropped. The preview does show the drop.
- **A direction override in a name still scrambles one message,** as README.md says. It also swaps the places of that message's "Keep mine" and "Use theirs".

## 2027-01-09, at a3c6652
A second review of the same code, which looked where the first didn't. I didn't try its three bugs again. I ran the built server, by its calls and in Chromium, and two scenes that I didn't commit. Besides the bugs below, these all came out right:
- An approval dialog that's open while a colleague corrects the round, with the page offline or frozen, or the server restarted. Closing a deal as a new round arrives.
- Drafts of rounds, corrections and 2,000 costs across a reload, a lost reply, a paste against a colleague's correction, and double clicks.
- Invitations that were withdrawn, repeated or used twice, changing a password, and two admins demoting each other at once.
- Data saved by the release at 64ee6f3, and going back to that release. A log that's cut short, damaged or missing, and a second server on the same data, were each refused.
- A book of 1,400 deals with 2,000 costs each, which was listed in 2 s. Its sorting, search and filters, "Compare with", the furthest time zones, and formulas in a download.

### Bugs, worst first
**1. After "Your session has ended", one press approves or agrees terms that changed meanwhile.**
- Input: in round 1 we send 500,000 minutes to Kenya Mobile at 0.10, and they send 3,000,000 to Poland Mobile at 0.02. A director opens "Approve". Her session ends, as I made it do by changing her password from elsewhere. A manager corrects Kenya's rate to 0.112, and Poland's minutes to 3,300,000. She signs in again in the box that the page offers, and presses "Give my approval" once.
- Right answer: that press is stopped with "this has changed since you opened it", as it is when the session hasn't ended. NOTES.md says that a round is approved or agreed "only as the person saw it, whatever an old screen shows".
- What it did: it approved the corrected round, with no warning. The dialog read word for word as before, "worth $10,000.00". Only the dimmed page behind it had changed.
- The same steps get past these stops too. Each screen had the new figures by then, but nothing said that they'd changed.

  | Left open | Meanwhile | One press after signing in |
  |-|-|-|
  | "Approve", for round 1 | Round 2 is recorded, worth −$40,000.00 | Approved round 2 |
  | "Mark as agreed" | The round is corrected as above, and approved again | Agreed the new terms, which is final |
  | "Use in other deals", listing only B | C gets a different cost, and is approved | Changed C too, and took away its approval. NOTES.md says that it's "refused once" |
  | "Edit the costs", with 0.12 typed in USD | The deal is changed to EUR | Saved 0.12 in euros. NOTES.md says that this "stops the save once" |
  | "Record round 2" | A colleague records round 2, with a new line | Saved it as round 3, with that line dropped |

- It needs no change of password. Every session ends 30 days after its sign-in, and in a scene that let one run out, the table's first row happened too.

**2. Pasting a round's own line again takes away its approval, if the destination was typed with a stray space.**
- Input: record a round by typing "Kenya Mobile " with a space at its end, "They send", 1000 and 0.10, and have it approved. Under "Correct round 1", paste those same four cells, with the same space and with In as the direction, and save.
- Right answer: nothing changes, as happens without the space. NOTES.md says that saving a round as it was doesn't take away its approval, "even if its lines were pasted or typed again".
- What it did: the approval was lost, and the history says "corrected round 1, from $100.00 to $100.00". That correction's screen lists no change, and says "The lines were only respelled, or put in another order". Two spaces between the words, or one that doesn't break, do the same.

### For the owner to decide
I tried each of these. None breaks a written rule.
- **A disabled admin's invitations still work.** An admin invites a new admin, and is then disabled. The link still gave a working admin's account, which could demote and disable the first admin. Whoever removes an admin has to look under People for invitations too.
- **A pasted sheet's further columns are left out with no word,** as NOTES.md says. With the two directions side by side, `Kenya Mobile, Out, 500000, 0.10, (blank), Poland Mobile, In, 3000000, 0.02` saved only Kenya. Under the headings "Minutes, Old rate, New rate", it filled in the old rate.
- **A correction isn't stopped by a change of currency,** as the form for costs is. I typed a rate in USD, a colleague changed the deal to EUR, and one press saved it in euros.
- **A new round can put back a slip that a colleague has just corrected.** While I typed round 2, a colleague corrected round 1's 80,000 minutes to 800,000. My form kept 80,000. Saving was stopped once, without marking the line, and the preview said "We took $159,800.00".
- **Two spellings in an older round can give a false verdict,** which is a gap that README.md names. Round 1 has "Réunion" at 0.10 and "Reunion" at 0.20, and round 2 has the same lines in the other order. The release at 64ee6f3 says "Nobody gave ground", and today's says "Their concession is canceled".
- **Some tablets' widths cut off figures and names.** At 780 to 834 and 1,025 to 1,194 pixels, "What changed" has to be scrolled sideways if it has margins. At 1,180, +$17,200.00 shows as "+$17,2". At about 1,030, the round's form shows "Kenya Mobile" as "Keny…".
