// The calcium ledger: where every milligram is, and how it moved in the latest week.
import ../rules/body { Body, total_calcium }
import ../rules/week { total_flows }
import ../shown

table Account | label: Str {
  food        | "Food"
  blood       | "Body"
  bone        | "Bone"
  waste       | "Waste"
}

fn Account.balance(self, body: Body) -> Int {
  match self {
    :food => body.food
    :blood => body.blood
    :bone => body.bone()
    :waste => body.waste
  }
}

live her = shown.goat.body
live days = shown.ledger_days

pub view CalciumPanel() {
  live total = Account.all.sum(account => account.balance(@her))

  <section class="panel calcium" aria-label="Calcium">
    <header>
      <h2>"Calcium"</h2>
      <span class="total">"{@total.with_commas()} mg in all"</span>
    </header>
    <div class="bar" aria-hidden="true">
      for account in Account.all {
        share = F64(account.balance(@her)) * 100.0 / F64(total_calcium)
        <i class="in-{account.name}" style.width="{share}%"></i>
      }
    </div>
    <dl>
      for account in Account.all {
        <div>
          <dt class="in-{account.name}">{account.label}</dt>
          <dd>{account.balance(@her).with_commas()}</dd>
        </div>
      }
    </dl>
    <Movements/>
  </section>
}

view Movements() {
  live flows = total_flows(@days)

  <p class="movements">
    if @days.is_empty() {
      "The dome is sealed, so calcium only moves. It goes from food to her body, and on to bone or waste. Compost brings it back."
    } else {
      "Over {@days.size.with_noun("night", "nights")} she ate {@flows.eaten.with_commas()} mg and passed {@flows.passed.with_commas()}. "
      "Her bones took {@flows.built.with_commas()} and gave back {@flows.thinned.with_commas()}. "
      "Compost returned {@flows.composted.with_commas()}."
    }
  </p>
}
