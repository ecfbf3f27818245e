# Reviews

## 2027-01-09, at c912b97
I ran the built server, by its calls and in Chromium. Besides the bugs below, these all came out right:
- "Use in other deals": 60 random uses over 25 deals against sums worked out separately, a list of 1,200 deals, a double click, eight confirmations at once, and a colleague's change while its dialog, the form for costs or an approval dialog was open.
- Killing the server during a confirmation, and sending it again. All the deals changed or none did, each with one entry.
- A stranger, a viewer, a director and a disabled account, and inviting someone who has an account.
- The totals under "What changed" from 390 to 1,920 pixels wide and in print styles, figures typed in four languages, two corrections at once, odd names and dates, and a download.

### Bugs, worst first
**1. A round's sheet is taken as costs if its rates have a currency sign, so minutes become costs.**
- Input: in a round we send 50,000 minutes to Kenya Mobile at 0.10 and 80,000 to Ghana Mobile at 0.215, with costs of 0.12 and 0.29. Under "Edit the costs", paste these tab-separated rows, and save:

      Destination	Direction	Minutes	Rate
      Kenya Mobile	Out	50,000	$0.10
      Ghana Mobile	Out	80,000	$0.215

- Right answer: the sheet is refused, as it is without the `$`. NOTES.md says "a rate in the fourth refuses the sheet, since a round's minutes would be read as costs".
- What it did: it filled in costs of 50 and 80 with no warning, and saved them. The margin went from $7,000.00 to $8,877,800.00. Rates such as `0.1033333` or `0.10 USD` get through too. It needs every row's minutes to be at most 100,000, with the thousands marked.

**2. Enter in a checkbox saves the list of costs, which can take away an approval.**
- Input: on a deal whose round is approved, open "Edit the costs", and change the cost of one of its lines from 0.12 to 0.1. Open the table's "Direction" filter, click "We send", and press Enter. A checkbox under "Columns" does the same.
- Right answer: nothing is saved. NOTES.md says "Enter in a field never saves a round, or the list of costs".
- What it did: it saved the form and went to the deal, whose history said "That took away its approval". Putting the cost back can't restore that.

**3. With long names, confirming "Use in other deals" misses the ticket's ten seconds, and can fail altogether.**
- Input: the ticket's case 6, which is 150 deals with 2,000 costs and rounds of 500 lines, confirmed in the browser on an otherwise idle machine with 8 cores.
- Right answer: all 150 change in under ten seconds. README.md says that the longest names take about ten.
- What it did, from the press to "150 deals were changed":

  | Every destination is like | Time |
  |-|-|
  | "Côte d'Ivoire - Mobile 499" | 2 s |
  | "Российская Федерация - Мобильные МегаФон 0499" | 7 to 8 s. With 250 deals, 9 to 20 s |
  | 76 Cyrillic letters and four digits | 10.2 and 10.5 s |
  | 76 of "𝔸" and four digits | 15 to 24 s in four tries. In four more, it still wasn't saved after 45 to 70 s |

  In three of the four that failed, nobody else was saving. The page said "The server isn't answering", and after the longest wait, "This may or may not have been saved". Where I checked, no deal had changed. A colleague's comment waited up to ten seconds behind a confirmation. Only the first two kinds of name are likely in a real book.

### For the owner to decide
I tried each of these. None breaks a written rule.
- **A reopened deal shows its margin at the old price.** "Use in other deals" leaves closed deals out, and nothing warns whoever reopens one. It's the open question in NOTES.md.
- **A request for approval can vanish without its maker being told.** Bo asks for approval, and Ann uses a cost in Bo's deal. Only Ann's dialog says that the request will be lost. The deal is then in nobody's "Waiting for you", and its history still shows the request, with nothing to say that it was dropped.
- **A deal that spells the destination with a space more is missed.** "Vietnam Mobile" doesn't match "Viet Nam Mobile", nor does "USA" match "U.S.A.", so the dialog lists neither. README.md's "whatever their … spacing, common punctuation" reads as if they'd match.
- **A draft that's picked up later isn't stopped by what changed meanwhile,** as an open form is.
  - Type a cost in a USD deal that has none, and leave. A colleague changes the deal to EUR. Come back, and one press saves the figure in euros. Only the heading shows it.
  - Begin round 2, and leave. A colleague records round 2, with a new line. Come back and press "Continue here", and one press saves it as round 3, with that line dropped. The preview does show the drop.
- **A direction override in a name still scrambles one message,** as README.md says. It also swaps the places of that message's "Keep mine" and "Use theirs".
