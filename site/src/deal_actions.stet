// What an account manager can do to a deal, apart from the decisions on its latest round.
import icons { Icon }
import widgets/dialog
import widgets/menus { Menu, MenuItem, MenuLink }
import ../../src/deals
import ../../src/overview { Overview }
import ../../src/versions { Version }
import ./deciding

pub view DealActions(deal: Overview) {
  live id = deal.version.deal_id
  live latest = deal.rounds.size

  // These are about the whole deal, whichever round is on the screen.
  live decision = deciding.decision_on(Version { ..deal.version, round: @latest })

  fn close() {
    detail = "Its rounds are kept, and it can be reopened. Any approval is lost."
    if await dialog.confirm("Close it with no agreement?", detail, accept: "Close it") {
      await Server.deals.close(@decision.seen) catch e { @decision.fail_with(e) }
    }
  }

  if deal.stage is :closed {
    <button on.click={await Server.deals.reopen(@decision.seen) catch e { @decision.fail_with(e) }}>
      "Reopen the deal"
    </button>
  } else {
    <div class="row">
      <a class="button" class.primary={deal.stage is not :approved} href="/deals/{@id}/record">
        <Icon name={icons.plus}/>
        "Record round {@latest + 1}"
      </a>
      <Menu class="icon" aria-label="More">
        view label() { <Icon name={icons.ellipsis}/> }
        if @latest > 0 {
          <MenuLink href="/deals/{@id}/correct/{@latest}">"Correct round {@latest}"</MenuLink>
        }
        <MenuLink href="/deals/{@id}/edit">"Edit the deal"</MenuLink>
        if not deal.is_mine {
          <MenuItem on.click={await Server.deals.take_over(@id)}>"Take the deal over"</MenuItem>
        }
        <MenuItem on.click={await close()}>"Close the deal"</MenuItem>
      </Menu>
    </div>
  }
}
