// The book's first opening: its title page, and the invoice of a new joint.
import widgets/dialog
import ../kitchen
import ../parts/drawing { Drawing }
import ./contents { Contents }
import ./invoice { NewInvoice }

pub view Cover() {
  <div class="book">
    <section class="leaf left title-page">
      <p class="kicker">"A kitchen procedure in five weighings"</p>
      <h1 tabindex="-1" autofocus>"The Roast Yield Test"</h1>
      <figure>
        <Drawing
          scene={none}
          share={0.62}
          share_before={1.0}
          browning={1.0}
          label="A roast joint, much smaller than it was when delivered"
        />
      </figure>
      <p class="lede">
        "Beef is bought raw and sold carved. Follow one joint from the delivery to the end of "
        "service, and find what a served portion really costs."
      </p>
      <div class="practice">
        <button class="outlined" on.click={try_practice_joint()}>"Try the practice joint"</button>
        <p class="aside">"It brings its own scale, and an hour passes in ten seconds."</p>
      </div>
    </section>
    <section class="leaf right">
      <header>
        <p class="kicker">"To begin"</p>
        <h2 class="chapter">"Take one joint of beef"</h2>
      </header>
      if kitchen.is_damaged {
        <p class="alert danger" role="alert">
          "The joints saved in this browser couldn’t be read, so the book starts empty."
        </p>
      }
      <div>
        <h3>"You will also need"</h3>
        <ul class="needs">
          <li>"The butcher’s invoice"</li>
          <li>"A scale, kept beside you"</li>
          <li>"A knife, and a bowl for trimmings"</li>
          <li>"The oven and the warming cupboard"</li>
          <li>"As long as a Sunday lunch lasts"</li>
        </ul>
      </div>
      <NewInvoice/>
      <p class="aside">
        "Your entries are kept in this browser, and the timers keep time if you close it. Leave the "
        "page open to hear the bell."
      </p>
    </section>
  </div>
  if not kitchen.entries.is_empty() { <Contents/> }
}

action try_practice_joint() {
  skip if running

  if kitchen.entries.first_where(it => it.joint.pace == :practice) is some(last) {
    is_sure = await dialog.confirm(
      "Replace {last.name}?",
      detail: "The book keeps one practice joint. This one’s weights and costing will be gone for good.",
      accept: "Replace it",
      decline: "Keep it",
      is_destructive: true,
    )
    if not is_sure { return }
    kitchen.tear_out(last.id)
  }

  kitchen.begin_practice()
}
