# Notes

## Rules that always hold

### Who may do what
| | Viewer | Account manager | Commercial director | Admin |
|-|-|-|-|-|
| Read every deal and its costs, and download its figures | yes | yes | yes | yes |
| Comment on a deal | | yes | yes | yes |
| Open, edit, take over, close or reopen a deal | | yes | | yes |
| Record or correct a round, ask for approval, mark a round as agreed | | yes | | yes |
| Set or remove a deal's costs, or use one in other deals | | yes | | yes |
| Approve a round, or send it back | | | yes | |
| Invite people, give roles, disable accounts | | | | yes |

- Nobody sees anything without an account, and nobody gets one without an invitation. Only an admin sees other people's email addresses.

### The sums
- A round's net value is what the partner pays for the minutes they send us, less what we pay for the minutes we send them.
- A line's margin is its amount less its cost amount if they send, and the reverse if we send. A round's margin is the sum of its lines' margins. A missing cost is never taken as zero, so a round with such a line has no margin.
- The changes shown line by line add up exactly to the change in net value, and to the change in margin, including destinations that were added or dropped. So do a correction's, by net value.
- What one side gave is never netted against what the other gave, so a concession that's canceled always shows.
- Every round is valued at the deal's present costs, so a change of cost is never ground that either side gave.

### Approving and agreeing
- Only a commercial director approves a round, and never one that they recorded or altered themselves.
- An approval covers one unaltered round, and doesn't pass to the next. A round is altered by any correction, even of its note, by a change to the deal's details, and by setting, changing or removing the cost of one of its lines, but of no other. That takes away its approval, a request for one or a director's objection, even if it's then put back. So does closing the deal.
- Otherwise an approval stands until a director withdraws it, even if its own director is demoted or disabled. Pressing Enter in a field never takes it away. Nor does saving a round as it was, even if its lines were pasted or typed again.
- Only the latest round can be approved or agreed, and only as the person saw it, whatever an old screen shows, and even if they had to sign in again. It can be agreed only while it's approved.
- An agreement is final, so an agreed deal and its margins never change. A closed deal doesn't change until it's reopened. Both take comments.

### Costs
- A round's four columns never fill in a cost.
- Saving costs, or using one in other deals, never silently undoes a colleague's change.
- Using a cost in other deals changes only that one cost, in all of the deals that the dialog listed or in none. Those are the other deals in its currency that have a different cost for the destination and direction, unless they're agreed or closed. No deal gains or loses a cost, and each keeps its own spelling.

### The record
- A round that a later one has replaced never changes. No round is ever removed, or slipped in before the latest.
- No saved round's lines, net value or approval change because more spellings match.
- A deal's history says who did what, and is never rewritten. It keeps the terms that each correction replaced. Each change of costs adds one entry, which keeps every old and new cost, the latest round's margin before and after, and whether an approval was lost.
- No name of a partner, a deal, a destination or a person reorders the app's own words and figures around it, in any dialog or in the history. A name may be in any script, and a direction override turns only that name.

## Other rules

### Figures and verdicts
- Every amount is from our side. One above zero is ground that the partner gave.
- Each line's amount, and its cost amount, is rounded to the cent, with a half going up, and totals are sums of those.
- A change of rate is valued on the minutes as they were, and a change of minutes at the new rate. The two count separately in what each side gave, by either measure.
- A concession is "canceled" if the same offer takes back as much or more, and "partly canceled" if it takes back less.
- Two rounds are compared by margin only if both have one. The margin's verdict comes first, and the changes are listed once, in their order by net value, with both effects.
- In a window from 390 to 1,920 pixels wide, "What changed" shows figures up to $9,999,999.99 whole with no sideways scrolling, and each total is under its own column wherever the table has columns. A round's form shows a name as long as "Poland Mobile" whole.
- A download has "No cost" and "No margin" for a line that lacks a cost. Where there's a comparison by margin, it ends with each measure's verdict and totals, in its first two columns.

### Rounds
- Lines and costs are matched by destination and direction, as README.md says, and marks that can't be seen are ignored too. A stroke is an accent, so đ, ħ, ł, ø and ŧ match their plain letters, and ı matches i. An apostrophe, a quotation mark, a hyphen or a dash of any kind counts as a space, as do a lone grave or acute, a prime, and each of `. , : ; / _ ( ) [ ]`. Everything else counts. Names are saved and shown as they were entered.
- If an older round has two spellings that now match, a correction or the next round has to merge them.
- A line's minutes cover the deal's whole period.
- An offer can't be dated on a day that hasn't begun anywhere. Rounds are ordered as they were recorded, whatever their dates, and one side may make several in a row.
- A pasted sheet replaces all of a round's lines, and is refused whole if one row can't be read. Minutes such as 125,500 or 125.500 are read only if the sheet's rates have the other mark for their decimals.
- Only the latest round can be corrected. Spaces in a destination that are at its ends, doubled or of another kind make no correction by themselves, and the saved spelling then stays. Any other respelling is one.
- A correction's entry in the history links to its changes, line by line and with no verdict, in the deal's currency at the time. That screen also has any change of maker, date or note, and the whole round as it stood just before, with its review. Nothing can be decided from it.
- A deal's currency can't change once it has a second round, or while it has costs.

### Costs
- No round need have a cost's destination. The form for costs offers every line of the deal's rounds that lacks one, and a field that's left blank means no cost. Saving costs as they were does nothing, however they're spelled.
- A pasted sheet of costs fills in those that it lists, to be saved with the form. It's refused whole if a row can't be read, has a blank cost, or matches another.
- If a colleague has changed a cost since the form was opened, and you enter another for it, nothing is saved until you choose between the two. Their changes to other costs are kept. A change of currency while the form is open stops the save once.
- "Use in other deals" is offered for each saved cost, even an agreed or closed deal's. In each deal it's a change of costs like any other, and the dialog marks those that would lose an approval, a request for one or an objection. If anything that the dialog shows has changed since it opened, confirming is refused once, and it then shows how things stand. A deal that's reopened later has its old cost.
- An entry in the history for up to three costs lists them, and every entry for costs links to its whole list, in the currency of the time.

### Decisions
- A director can approve without being asked. Sending a round back needs a reason, and withdraws an approval.
- A round with no margin names the lines that lack a cost, and can be approved and agreed. The dialogs for those two give the margin or say that there's none, and warn if it's below zero or the deal's period has ended. Their entries in the history give the margin of that moment, if there was one.
- "Waiting for you" shows a director the rounds that await approval, and shows a deal's manager those that were approved or sent back. No mail is sent about them.
- Every stop for a colleague's change outlasts signing in again, and what was typed is kept. If nothing has changed, one press is enough.
- From the keyboard, only the save button itself saves a round, the list of costs or an edit of a deal's details.
