// The panel about the latest drought.
import icons { Icon }
import ../reckoning/roll { Totals }
import ../state
import ../story/account { Account, Piece }

// The panel is drawn from this, which changes far less often than the world does.
data Report { title: Text, is_open: Bool, totals: Totals, accounts: List<Account> }

pub view ReckoningPanel() {
  live report = state.world.tries.current.map(reckoning => Report {
    title: "Try {state.world.tries.number()}, {account.years(reckoning)}",
    is_open: reckoning.is_open(),
    totals: reckoning.roll.totals(),
    accounts: account.accounts(reckoning),
  })

  // It takes the focus, so that the arrows scroll it and Tab goes on to its buttons.
  <section class="reckoning" aria-label="The reckoning" tabindex="0" autofocus>
    <header>
      <h2>"Reckoning"</h2>
      <button
        class="ghost icon small"
        aria-label="Close the reckoning"
        on.click={state.toggle_reckoning()}
      >
        <Icon name={icons.x}/>
      </button>
    </header>
    if @report is some(shown) {
      <Current report={shown}/>
    } else {
      <p class="note">"No drought has come yet."</p>
    }
  </section>
}

view Current(report: Report) {
  <div class="current">
    <h3>{report.title}</h3>
    if report.is_open {
      <p class="note">"Still counting, until a year after the rains return."</p>
    }
    <Figures totals={report.totals}/>
    for k, told in report.accounts key k {
      <article>
        <h4>{told.title} " " <span>"{told.count} live"</span></h4>
        for j, pieces in told.sentences key j { <Sentence pieces={pieces}/> }
      </article>
    }
  </div>
}

view Figures(totals: Totals) {
  <dl class="totals">
    <div><dt>"Began"</dt><dd>"{totals.began}"</dd></div>
    <div><dt>"Newcomers"</dt><dd>"{totals.newcomers}"</dd></div>
    <div><dt>"Died of thirst"</dt><dd>"{totals.died_of_thirst}"</dd></div>
    <div><dt>"Died of age"</dt><dd>"{totals.died_of_age}"</dd></div>
    <div><dt>"Living"</dt><dd>"{totals.living}"</dd></div>
  </dl>
}

// A closed reckoning may count her as living after she has died, so this asks the world.
live living = state.world.savanna.herds().flat_map(herd => herd.family.members.map(she => she.id))

view Sentence(pieces: List<Piece>) {
  <p>
    for k, piece in pieces key k {
      if piece is :elephant(id) and @living.has(id) {
        <button class="link" on.click={state.choose(id)}>{piece.text()}</button>
      } else {
        {piece.text()}
      }
    }
  </p>
}
