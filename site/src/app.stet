// Turns shippers' freight emails into ordered pickups and deliveries.
import icons { Icon }
import site
import widgets/tooltips
import ./views/inbox { Inbox }

const config = site.Config { base: "./" }

view Page() {
  <div class="app">
    <header class="top dark">
      <h1><Icon name={icons.truck}/>"Load Emails to Stops"</h1>
    </header>
    <main><Inbox/></main>
    <tooltips.Tooltips/>
  </div>
}
