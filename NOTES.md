# Notes

## Open questions
- **Is the stroke in "Łódź" or "Tromsø" an accent?** Unicode doesn't treat it as one, but a sheet with no accents has "Lodz" and "Tromso", so đ, ħ, ł, ø and ŧ match their plain letters here, and ı matches i. Letters such as æ, ð and þ still count.

## Rules that always hold
Who may do what:

| | Viewer | Account manager | Commercial director | Admin |
|-|-|-|-|-|
| Read every deal, and download its figures | yes | yes | yes | yes |
| Comment on a deal | | yes | yes | yes |
| Open, edit, take over, close or reopen a deal | | yes | | yes |
| Record or correct a round, ask for approval, mark a round as agreed | | yes | | yes |
| Approve a round, or send it back | | | yes | |
| Invite people, give roles, disable accounts | | | | yes |

- Everyone with an account reads every deal. Nobody sees anything without one, and nobody gets one without an invitation.
- Admins are trusted with accounts. The app doesn't try to tell that two accounts are one person.
- Only an admin sees other people's email addresses.
- A round's net value is what the partner pays for the minutes they send us, less what we pay for the minutes we send them. It leaves costs out.
- The changes shown line by line add up exactly to the change in net value, including destinations that were added or dropped.
- No saved round's lines, net value or approval change because more spellings match.
- What one side gave is never netted against what the other gave, so a concession that's canceled always shows.
- Only a commercial director approves a round, and never one that they recorded or altered themselves.
- An approval covers one unaltered round. It doesn't pass to the next round, and it's lost if the round, or the deal's details, are altered, even if they're then put back.
- An approval stands when its director is demoted or disabled. Another director can withdraw it.
- A round can be marked as agreed only while it's approved.
- Only the latest round can be approved or agreed, and only as the person saw it, whatever an old screen shows.
- An agreement is final, and an agreed deal never changes.
- Closing a deal takes away its approval. It then takes only comments, until it's reopened.
- A round that a later one has replaced never changes. No round is ever removed, or slipped in before the latest.
- The terms that a correction replaces are kept as they were, and are never altered or lost. The changes shown for it add up exactly to its change in net value.
- No name of a partner, a deal, a destination or a person reorders the app's own words and figures around it, in any dialog or in the history.
- A deal's history says who did what, and is never rewritten.

## Other rules
- Every amount is from our side. One above zero is ground that the partner gave.
- Each line's amount is rounded to the cent, with a half going up, and totals are sums of those.
- Lines are matched by destination and direction, ignoring capitals, spacing of any kind, marks that can't be seen, and accents on Latin letters. An apostrophe, a quotation mark, a hyphen or a dash of any kind counts as a space, as do a lone grave or acute, a prime, and each of `. , : ; / _ ( ) [ ]`. Everything else still counts. Names are saved and shown as they were entered.
- If an earlier release saved a round with two spellings that now match, it keeps both lines, which are paired in their order, and a correction or the next round has to merge them.
- A change of rate is valued on the minutes as they were, and a change of minutes at the new rate. The two count separately in what each side gave.
- A concession is "canceled" if the same offer takes back as much or more, and "partly canceled" if it takes back less.
- A round has 1 to 500 lines, and each destination at most once in each direction. Minutes are whole, from 1 to 10 billion, and cover the deal's whole period. A rate is from 0 to 100, with up to six decimals.
- An offer can't be dated on a day that hasn't begun anywhere. Rounds are ordered as they were recorded, whatever their dates, and one side may make several in a row.
- The latest round can be corrected until the deal is agreed. Any correction, even of its note, takes away its approval or a request for one. Saving it as it was doesn't, even if its lines were pasted or typed again.
- A correction's entry in the history links to its changes, line by line and with no verdict, in the deal's currency at the time. That screen also has any change of maker, date or note, and the whole round as it stood just before, with its review. Nothing can be decided from it. A correction that an earlier release saved has only its two net values.
- A deal is in USD, EUR or GBP, and that can't change once it has a second round. The book sorts amounts by their number, and converts nothing.
- A director can approve without being asked. Sending a round back needs a reason, and withdraws an approval.
- A deal whose period has ended can still be approved and agreed, after a warning.
- Comments, and taking a deal over, leave an approval alone. An agreed deal still takes comments.
- "Waiting for you" shows a director the rounds that await approval, and shows a deal's manager those that were approved or sent back. No mail is sent about them.
- A name may be in any script. One that has a direction override is accepted, and the override turns only that name.
- Enter in a field never saves a round.
- A pasted sheet replaces all of a round's lines, and is refused whole if one row can't be read. Minutes such as 125,500 or 125.500 are read only if the sheet's rates have the other mark for their decimals. Columns after the fourth are left out.
