// What it cost to bring the empties back.
import ../../rules/headline { Headline }
import ../../rules/logbook { Logbook }
import ../../rules/prices { hourly_dollars, lift_dollars }

pub view Money(book: Logbook) {
  <div class="money">
    <h3>"Spent on moving empties"</h3>
    <div class="split-bar" aria-hidden="true">
      <i class="lifting" style.flex-grow="{book.dollars_for_lifts()}"></i>
      <i class="carrying" style.flex-grow="{book.dollars_for_hours()}"></i>
    </div>
    <dl>
      <div>
        <dt>
          <i class="lifting"></i>"{book.lifts().with_noun("lift", "lifts")} at ${lift_dollars}"
        </dt>
        <dd>"${book.dollars_for_lifts().with_commas()}"</dd>
      </div>
      <div>
        <dt>
          <i class="carrying"></i>
          "{book.hours_aboard.with_noun("hour", "hours")} aboard at ${hourly_dollars}"
        </dt>
        <dd>"${book.dollars_for_hours().with_commas()}"</dd>
      </div>
      <div class="total"><dt>"Total"</dt><dd>"${book.dollars().with_commas()}"</dd></div>
      <div><dt>"Orders filled"</dt><dd>{book.orders().filled.with_commas()}</dd></div>
      <div class="total">
        <dt>"For each filled order"</dt>
        <dd>{Headline(book).show(:order_cost)}</dd>
      </div>
    </dl>
  </div>
}
