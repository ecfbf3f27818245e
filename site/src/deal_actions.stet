// What an account manager can do to a deal, apart from the decisions on its latest round.
import icons { Icon }
import widgets/menus { Menu, MenuLink }
import ../../src/overview { Overview }

pub view DealActions(deal: Overview) {
  live id = deal.version.deal_id
  live latest = deal.rounds.size

  <div class="row">
    <a class="button" class.primary={deal.stage is not :approved} href="/deals/{@id}/record">
      <Icon name={icons.plus}/>
      "Record round {@latest + 1}"
    </a>
    <Menu class="icon" aria-label="More">
      view label() { <Icon name={icons.ellipsis}/> }
      if @latest > 0 {
        <MenuLink href="/deals/{@id}/correct/{@latest}">"Correct round {@latest}"</MenuLink>
      }
      <MenuLink href="/deals/{@id}/edit">"Edit the deal"</MenuLink>
    </Menu>
  </div>
}
