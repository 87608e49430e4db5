// The panel beside the picture, with the waiters' scores and a card for each banquet.
import ../party { Party }
import ../report
import ../score { Score }
import ../ticks { seconds }
import ./evening
import ./guide
import ./slider { Slider }

pub view Panel() {
  live parties = evening.timeline.world.restaurant.parties

  <aside class="panel">
    <hgroup>
      <h1>"Is Everybody Finished"</h1>
      <p>
        "Every job carries a share of one gold token. The head waiter counts the gold that comes home. His rival only listens for silence. "
        <button class="link" on.click={guide.open()}>"How it works"</button>
      </p>
    </hgroup>
    <Scores score={evening.timeline.world.restaurant.score}/>
    <Patience/>
    <ul class="banquets" aria-label="Banquets">
      for party in @parties key party.livery { <Card party={party}/> }
    </ul>
    if @parties.is_empty() {
      <p class="muted">"The tables are empty. Click a room to launch a banquet."</p>
    } else {
      <p class="muted">
        "Choose a banquet to follow it alone, and to see what each errand carries."
      </p>
    }
  </aside>
}

view Scores(score: Score) {
  <dl class="scores">
    <div class="head-waiter">
      <dt>"Head waiter"</dt>
      <dd><b>{score.declared}</b>" right"</dd>
      <dd class="muted">"never too soon"</dd>
    </div>
    <div class="rival">
      <dt>"Rival"</dt>
      <dd><b>{score.too_soon}</b>" too soon"</dd>
      <dd class="muted">"{score.right_and_first} first, {score.right_but_late} late"</dd>
    </div>
  </dl>
}

view Patience() {
  <label class="patience">
    <span>
      "The rival speaks after "
      <b>"{seconds(evening.settings.patience).to_fixed(1)} s"</b>
      " of silence"
    </span>
    <Slider
      aria-label="The rival's patience"
      min="30"
      max="720"
      step="30"
      at={evening.settings.patience}
      on.slide={evening.choose_patience(value)}
    />
  </label>
}

view Card(party: Party) {
  live ledger = party.banquet.ledger
  live gold = report.whereabouts(@ledger)
  live name = "{party.livery.title} {party.banquet.menu.name}"

  <li class="banquet {party.livery.name}" class.finished={@ledger.is_declared}>
    <header>
      <h2>
        <button
          class="plain"
          aria-pressed={evening.followed == party.livery}
          on.click={evening.toggle_following(party)}
        >
          {@name}
        </button>
      </h2>
      <span class="count">"{@gold.home.with_commas()} of {@ledger.issued.with_commas()} home"</span>
    </header>
    <div
      class="gold-bar"
      role="img"
      aria-label="{@gold.home} home, {@gold.returning} returning, {@gold.at_work} at work"
    >
      <div class="home" style.flex-grow={@gold.home}></div>
      <div class="returning" style.flex-grow={@gold.returning}></div>
      <div class="at-work" style.flex-grow={@gold.at_work}></div>
    </div>
    <p class="progress">
      {report.progress(party, evening.timeline.world.restaurant.house.building)}
    </p>
    // It's never `disabled`, so that it keeps the focus, and a press can say why it's refused.
    <button
      class="dessert small"
      aria-label="Dessert for {@name}"
      aria-disabled={not party.banquet.can_order_dessert()}
      on.click={evening.order_dessert(party)}
    >
      "Dessert"
    </button>
    <p class="hearsay" class.blunder={party.has_blunder()}>{report.rival_view(party)}</p>
  </li>
}
