// Where every barrel came from, and where it is now. Each side is added up separately.
import ../rules/accounts { Account, places, sources, total }
import ../rules/basin { Basin }

pub view Ledger(basin: Basin) {
  <section class="ledger" aria-label="Water ledger">
    <Side title="Barrels in" accounts={sources} basin={basin}/>
    <Side title="Barrels accounted for" accounts={places} basin={basin}/>
  </section>
}

view Side(title: Str, accounts: [Account], basin: Basin) {
  <div>
    <h3>{title}<span class="total">{total(accounts, basin).with_commas()}</span></h3>
    <div class="bar">
      for account in accounts {
        <i class={account.name} style.flex-grow="{account.barrels(basin)}"></i>
      }
    </div>
    <dl>
      for account in accounts {
        <dt><i class={account.name}></i>{account.label}</dt>
        <dd>{account.barrels(basin).with_commas()}</dd>
      }
    </dl>
  </div>
}
