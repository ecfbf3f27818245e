# Notes

## Open questions
- **Should the net value allow for costs?** The brief gives only minutes and rates, so it's what the partner pays us, less what we pay them. More minutes from them therefore count in full as ground that they gave, though delivering those calls costs us something. The effect of minutes is always shown apart from the effect of rates, so that a reader can discount it.
- **Should account managers see only their own deals?** The brief doesn't say. The book is one carrier's and its people cover for each other, so everyone who has an account sees all of it.
- **Can an agreement be undone?** The brief gives no way, so it's final. To bargain again, open a new deal.

## Rules that always hold
Who may do what:

| | Viewer | Account manager | Commercial director | Admin |
|-|-|-|-|-|
| Read every deal, and download its figures | yes | yes | yes | yes |
| Comment on a deal | | yes | yes | yes |
| Open, edit, take over, close or reopen a deal | | yes | | yes |
| Record or correct a round, ask for approval, mark a round as agreed | | yes | | yes |
| Approve a round, or send it back | | | yes | |
| Invite people, give roles, disable accounts | | | | yes |

- Nobody sees anything without an account, and nobody gets one without an invitation.
- A round's net value is what the partner pays for the minutes they send us, less what we pay for the minutes we send them.
- The changes shown line by line add up exactly to the change in net value, including destinations that were added or dropped.
- Only a commercial director approves a round, and never one that they recorded or altered themselves.
- An approval covers one unaltered round. It doesn't pass to the next round, and it's lost if the round, or the deal's details, are altered, even if they're then put back.
- A round can be marked as agreed only while it's approved.
- Only the latest round can be approved or agreed, and only as the person saw it, whatever an old screen shows.
- An agreed deal never changes.
- A round that a later one has replaced never changes, and no round is ever removed.
- A deal's history says who did what, and is never rewritten.

## Other rules
