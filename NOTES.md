# Notes

## Rules that always hold
Who may do what:

| | Viewer | Account manager | Commercial director | Admin |
|-|-|-|-|-|
| Read every deal and its costs, and download its figures | yes | yes | yes | yes |
| Comment on a deal | | yes | yes | yes |
| Open, edit, take over, close or reopen a deal | | yes | | yes |
| Record or correct a round, ask for approval, mark a round as agreed | | yes | | yes |
| Set or remove a deal's costs, or use one in other deals | | yes | | yes |
| Approve a round, or send it back | | | yes | |
| Invite people, give roles, disable accounts | | | | yes |

- Everyone with an account reads every deal. Nobody sees anything without one, and nobody gets one without an invitation.
- Admins are trusted with accounts. The app doesn't try to tell that two accounts are one person.
- Only an admin sees other people's email addresses.
- A round's net value is what the partner pays for the minutes they send us, less what we pay for the minutes we send them. It leaves costs out.
- The changes shown line by line add up exactly to the change in net value, including destinations that were added or dropped.
- A line's margin is its amount less its cost amount if they send, and the reverse if we send. A round's margin is the sum of its lines' margins.
- The effects on margin shown line by line add up exactly to the change in margin, including destinations that were added or dropped.
- A missing cost is never taken as zero, and no round's margin leaves a line out. A round with such a line has no margin.
- Every round is valued at the deal's present costs, so a change of cost is never ground that either side gave.
- A round's four columns never fill in a cost.
- Saving costs, or using one in other deals, never silently undoes a colleague's change.
- Using a cost in other deals changes only that one cost. No deal gains or loses a cost, and no deal in another currency is touched, nor the deal that it came from.
- Using a cost in other deals changes no deal unless the dialog listed it.
- No saved round's lines, net value or approval change because more spellings match.
- What one side gave is never netted against what the other gave, so a concession that's canceled always shows.
- Only a commercial director approves a round, and never one that they recorded or altered themselves.
- An approval covers one unaltered round. It doesn't pass to the next round, and it's lost if the round, or the deal's details, are altered, even if they're then put back.
- Setting, changing or removing the cost of a line in the latest round alters that round. No other change of costs does.
- A round is agreed only at the costs that its director approved for its lines, and an agreed deal's margins never change.
- An approval stands when its director is demoted or disabled. Another director can withdraw it.
- Pressing Enter in a field never takes away an approval. Nor does saving a round as it was, even if its lines were pasted or typed again.
- A round can be marked as agreed only while it's approved.
- Only the latest round can be approved or agreed, and only as the person saw it, whatever an old screen shows, and even if they had to sign in again.
- An agreement is final, and an agreed deal never changes.
- Closing a deal takes away its approval. It then takes only comments, until it's reopened.
- A round that a later one has replaced never changes. No round is ever removed, or slipped in before the latest.
- The terms that a correction replaces are kept as they were, and are never altered or lost. The changes shown for it add up exactly to its change in net value.
- Each change of costs adds one entry to the history, which keeps every old and new cost, the latest round's margin before and after, and whether an approval was lost.
- No name of a partner, a deal, a destination or a person reorders the app's own words and figures around it, in any dialog or in the history.
- A deal's history says who did what, and is never rewritten.

## Other rules
- Every amount is from our side. One above zero is ground that the partner gave.
- Each line's amount, and its cost amount, is rounded to the cent, with a half going up, and totals are sums of those.
- Lines are matched by destination and direction, ignoring capitals, spacing of any kind, marks that can't be seen, and accents on Latin letters. A stroke is an accent, so đ, ħ, ł, ø and ŧ match their plain letters, and ı matches i. An apostrophe, a quotation mark, a hyphen or a dash of any kind counts as a space, as do a lone grave or acute, a prime, and each of `. , : ; / _ ( ) [ ]`. Everything else still counts. Names are saved and shown as they were entered.
- If an earlier release saved a round with two spellings that now match, it keeps both lines, which are paired in their order, and a correction or the next round has to merge them.
- A change of rate is valued on the minutes as they were, and a change of minutes at the new rate. The two count separately in what each side gave. That holds by net value and by margin, as do the verdicts.
- A concession is "canceled" if the same offer takes back as much or more, and "partly canceled" if it takes back less.
- A round has 1 to 500 lines, and each destination at most once in each direction. Minutes are whole, from 1 to 10 billion, and cover the deal's whole period. A rate is from 0 to 100, with up to six decimals.
- An offer can't be dated on a day that hasn't begun anywhere. Rounds are ordered as they were recorded, whatever their dates, and one side may make several in a row.
- The latest round can be corrected until the deal is agreed. Any correction, even of its note, takes away its approval or a request for one. Spaces in a destination that are at its ends, doubled or of another kind make no correction by themselves, and the saved spelling then stays. Any other respelling is one.
- A correction's entry in the history links to its changes, line by line and with no verdict, in the deal's currency at the time. That screen also has any change of maker, date or note, and the whole round as it stood just before, with its review. Nothing can be decided from it. A correction that an earlier release saved has only its two net values.
- A deal is in USD, EUR or GBP, and that can't change once it has a second round, or while it has costs. The book sorts amounts by their number, and converts nothing.
- A director can approve without being asked. Sending a round back needs a reason, and withdraws an approval.
- Every stop for a colleague's change outlasts signing in again, and what was typed is kept. If nothing has changed, one press is enough.
- A deal whose period has ended can still be approved and agreed, after a warning.
- Comments, and taking a deal over, leave an approval alone. An agreed deal still takes comments.
- "Waiting for you" shows a director the rounds that await approval, and shows a deal's manager those that were approved or sent back. No mail is sent about them.
- A name may be in any script. One that has a direction override is accepted, and the override turns only that name.
- From the keyboard, only the save button itself saves a round, the list of costs or an edit of a deal's details. Enter in a field still opens a new deal.
- A pasted sheet replaces all of a round's lines, and is refused whole if one row can't be read. Minutes such as 125,500 or 125.500 are read only if the sheet's rates have the other mark for their decimals. Columns after the fourth are left out.
- A deal has up to 2,000 costs, one for each destination and direction, matched as lines are. For calls they send, it's what a minute costs us to deliver, and for calls we send, what we'd pay elsewhere. A cost has a rate's limits, and no round need have its destination.
- The form for costs offers every line of the deal's rounds that lacks one, and a field that's left blank means no cost. Saving costs as they were does nothing, however they're spelled.
- If a colleague has changed a cost since the form was opened, and you enter another for it, nothing is saved until you choose between the two. Their changes to other costs are kept. A change of currency while the form is open stops the save once.
- A pasted sheet of costs fills in those that it lists, to be saved with the form. It's refused whole if a row can't be read, has a blank cost, or matches another. It's also refused whole if any row but its heading has a digit, of any script, in its fourth cell. Further columns are otherwise left out.
- A change of cost that alters the latest round also clears a director's objection, as a correction does.
- "Use in other deals" is offered for each saved cost, even an agreed or closed deal's. It lists every other deal in that currency that has a different cost for the destination and direction, unless it's agreed or closed, so a deal that's reopened keeps its old cost. Confirming changes them all or none. Each keeps its own spelling, and gets the usual entry.
- That's a change of costs like any other, so it can alter a deal's latest round. The dialog marks each deal that would lose an approval, a request for one or an objection.
- If anything that the dialog shows has changed since it opened, including which deals it lists, confirming is refused once, and the dialog then shows how things stand.
- Two rounds are compared by margin only if both have one. The margin's verdict comes first, and the changes are listed once, in their order by net value, with both effects. Each total is under its own column, wherever the table has columns.
- In a window from 390 to 1,920 pixels wide, "What changed" shows figures up to $9,999,999.99 whole with no sideways scrolling, and a round's form shows a name as long as "Poland Mobile" whole.
- A round with no margin names the lines that lack a cost, and can still be approved and agreed. The dialogs for those two give the margin or say that there's none, and warn if it's below zero.
- An entry for an approval or an agreement gives the margin of that moment, if there was one. An entry for up to three costs lists them, and every entry for costs links to its whole list, in the currency of the time.
- A download has "No cost" and "No margin" for a line that lacks a cost. Where there's a comparison by margin, it ends with each measure's verdict and totals, in its first two columns.
