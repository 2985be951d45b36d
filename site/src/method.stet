import icons { Icon }
import widgets/dialog
import ./dashboard

pub view Method() {
  var is_open = false

  <button class="ghost small" on.click={@is_open = true}><Icon name={icons.info}/>"Method"</button>
  if @is_open {
    <dialog.Dialog class="method" aria-label="How the change is split" on.close={@is_open = false}>
      // Otherwise Close would get the focus, and a short screen would scroll down to it.
      <h2 tabindex="-1" autofocus>"How the change is split"</h2>
      <p>
        "Price, channel, volume and mix cover only the products that sold in both periods, under the filters you've chosen."
      </p>
      <dl>
        <dt>"Price"</dt>
        <dd>
          "In each channel, (new price − old price) × new units. A price is revenue ÷ units, so a discount moves it."
        </dd>
        <dt>"Channel"</dt>
        <dd>
          "In each channel, (old price there − the product's old price over all the chosen channels) × new units. Where a channel didn't sell the product in the base period, its new price stands in for its old one, here and in Price."
        </dd>
        <dt>"Volume"</dt>
        <dd>"(New units − old units) × the old average price of all those products."</dd>
        <dt>"Mix"</dt>
        <dd>
          "(New share of units − old share) × all new units × (the product's old price − the old average price)."
        </dd>
        <dt>"Added"</dt>
        <dd>"All the revenue of products that sold only in the comparison period."</dd>
        <dt>"Dropped"</dt>
        <dd>
          "All the revenue of products that sold only in the base period. With short periods or narrow filters, that can be a product that just had no order."
        </dd>
      </dl>
      <p>
        "The six add up to the change in revenue, to the cent. Each filter has its own products and average prices, so the regions' steps needn't add up to the company's, though their changes do."
      </p>
      if dashboard.rounding == :dollars {
        <p>
          "In whole dollars they still add up. Where the nearest dollars wouldn't, a step or a total is rounded the other way, so it's less than a dollar from its amount in cents."
        </p>
      }
      <button class="primary" on.click={@is_open = false}>"Close"</button>
    </dialog.Dialog>
  }
}
