// Tells someone, before they fill in a form, if it will be refused or will cost an approval.
import ../../src/account
import ../../src/overview { Stage }

// `if_approved` is a sentence on what saving does to a round that's approved.
pub view ChangeNotice(stage: Stage = :no_rounds, if_approved: Str = "") {
  live me = Server.account.me()

  if @me is some(me) and not me.allowed.has(:negotiate) {
    <p class="alert danger">"Only an account manager can save this."</p>
  } else if stage is :agreed {
    <p class="alert danger">"This deal has been agreed, so it can't change."</p>
  } else if stage is :closed {
    <p class="alert danger">"This deal is closed. Reopen it first."</p>
  } else if stage is :approved {
    <p class="alert warning">"The latest round is approved. {if_approved}"</p>
  }
}
