// The panel about the latest drought, and the earlier tries at it.
import icons { Icon }
import widgets/dialog
import ../reckoning/reckoning { Reckoning }
import ../reckoning/roll { Totals }
import ../state
import ../story/account { Account, Piece }
import ./more_below { MoreBelow }

// The panel is drawn from these, which change far less often than the world does.
data Summary { number: Int, years: Text, is_open: Bool, totals: Totals, taps: Text }
data Report { summary: Summary, accounts: List<Account> }

fn summarize(number: Int, reckoning: Reckoning) -> Summary {
  Summary {
    number,
    years: account.years(reckoning),
    is_open: reckoning.is_open(),
    totals: reckoning.roll.totals(),
    taps: account.taps(reckoning),
  }
}

// The world waits for the answer, or else it might be about another drought by then.
action ask_to_try_again() {
  skip if running

  year = state.game.year_to_try_from() else return
  speed = state.speed
  state.set_speed(:paused)
  detail = "The plain goes back to year {year}, and the same rain is planned. "
    + "All that you've dug or filled since then is undone."
  if await dialog.confirm("Try this drought again?", detail: detail, accept: "Go back") {
    state.try_again()
  } else {
    state.set_speed(speed)
  }
}

pub view ReckoningPanel() {
  live number = state.game.tries.number()
  live report = state.game.tries.current.map(reckoning => Report {
    summary: summarize(@number, reckoning),
    accounts: account.accounts(reckoning),
  })

  live earlier = state.game.tries.earlier.map(
    one => (summarize(one.number, one.reckoning), account.survivors(one.reckoning))
  )

  // It takes the focus, so that the arrows scroll it and Tab goes on to its buttons.
  <section class="reckoning" aria-label="The reckoning" tabindex="0" autofocus>
    <header>
      <h2>"Reckoning"</h2>
      <button
        class="small"
        disabled={state.game.year_to_try_from() is none}
        on.click={ask_to_try_again()}
      >
        <Icon name={icons.rotate_ccw}/>"Try again"
      </button>
      <button
        class="ghost icon small"
        aria-label="Close the reckoning"
        on.click={state.toggle_reckoning()}
      >
        <Icon name={icons.x}/>
      </button>
    </header>
    if @report is some(shown) {
      <Current report={shown}/>
    } else if @earlier.is_empty() {
      <p class="note">"No drought has come yet."</p>
    } else {
      <h3>"Try {@number}"</h3>
      <p class="note">"The rains haven't failed again yet."</p>
    }
    if not @earlier.is_empty() {
      <div class="earlier">
        <h3>"Earlier tries"</h3>
        for (summary, survivors) in @earlier key summary.number {
          <Earlier summary={summary} survivors={survivors}/>
        }
      </div>
    }
    <MoreBelow/>
  </section>
}

view Current(report: Report) {
  summary = report.summary

  <div class="current">
    <h3>"Try {summary.number}, {summary.years}"</h3>
    if summary.is_open {
      <p class="note">"Still counting, until a year after the rains return."</p>
    }
    <Figures totals={summary.totals}/>
    <p class="note">{summary.taps}</p>
    for k, told in report.accounts key k {
      <article>
        <h4>{told.title} " " <span>"{told.count} live"</span></h4>
        for j, pieces in told.sentences key j { <Sentence pieces={pieces}/> }
      </article>
    }
  </div>
}

view Earlier(summary: Summary, survivors: List<Text>) {
  <article>
    <h4>
      "Try {summary.number}, {summary.years}"
      if summary.is_open { " " <span>"unfinished"</span> }
    </h4>
    <Figures totals={summary.totals}/>
    <ul>
      for family in survivors { <li>{family}</li> }
    </ul>
    <p class="note">{summary.taps}</p>
  </article>
}

view Figures(totals: Totals) {
  <dl class="totals">
    <div><dt>"Began"</dt><dd>"{totals.began}"</dd></div>
    <div><dt>"Newcomers"</dt><dd>"{totals.newcomers}"</dd></div>
    <div><dt>"Died of thirst"</dt><dd>"{totals.died_of_thirst}"</dd></div>
    <div><dt>"Died of age"</dt><dd>"{totals.died_of_age}"</dd></div>
    <div><dt>"Living"</dt><dd>"{totals.living}"</dd></div>
  </dl>
}

// A closed reckoning may count her as living after she has died, so this asks the world.
live living =
  state.game.world.savanna.herds().flat_map(herd => herd.family.members.map(she => she.id))

view Sentence(pieces: List<Piece>) {
  <p>
    for k, piece in pieces key k {
      if piece is :elephant(id) and @living.has(id) {
        <button class="link" on.click={state.choose(id)}>{piece.text()}</button>
      } else {
        {piece.text()}
      }
    }
  </p>
}
