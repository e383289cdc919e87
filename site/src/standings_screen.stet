// The first screen: everyone's place, points and shoal.
import icons { Icon }
import locale
import widgets/tabs
import ../../share/club
import ../../src/brood_cards { BroodCard }
import ../../src/lines { Holding }
import ../../src/standings { ClubTotals, Standing }
import ./fish { Fish }
import ./layout { Shell }
import ./shoal { Shoal, Weeds }
import ./welcome { HowItWorks }

view StandingsScreen(edit year: Int? = none) at "/" in Shell {
  live board = await Server.standings.board(@year)
  live latest = await Server.standings.latest()
  live holdings = await Server.lines.holdings()
  live at_risk = @holdings.filter(holding => holding.kept_by.size == 1)
  live periods: List<Int?> = [none] + @board.years.map(it => some(it))

  <title>"Standings"</title>
  <header>
    <hgroup><h1>"Breeders' standings"</h1><p>{club.name}</p></hgroup>
    <a class="button primary" href="/nursery/new"><Icon name={icons.plus}/>"Log a spawning"</a>
  </header>
  <div class="with-sidebar">
    <div class="stack">
      <tabs.Tabs
        id="periods"
        aria-label="Period"
        items={@periods}
        selected={@year}
        on.select={@year = value}
      >
        view label(period) {
          if period is some(number) { "{number}" } else { "All time" }
        }
      </tabs.Tabs>
      <tabs.Panel id="periods" class="stack"><Lanes standings={@board.standings}/></tabs.Panel>
    </div>
    <aside class="stack">
      <Totals totals={@board.totals}/>
      if @latest.is_empty() { <HowItWorks/> } else { <Latest cards={@latest}/> }
      if not @at_risk.is_empty() { <AtRisk holdings={@at_risk}/> }
    </aside>
  </div>
}

view Lanes(standings: [Standing]) {
  live unscored = standings.filter(it => it.total == 0)

  if standings.first() is some(leader) and leader.total > 0 {
    <ol class="lanes">
      for standing in standings if standing.total > 0 key standing.member.id {
        <Lane standing={standing} best={leader.total}/>
      }
    </ol>
  } else {
    <div class="water aquarium show-tank">
      <Weeds/>
      <p class="empty">
        "Nobody has scored yet. Raise a brood to {club.qualifying_days} days, and start the first shoal."
      </p>
    </div>
  }
  if not @unscored.is_empty() {
    <p class="row unscored">
      <span class="muted">"Still to score:"</span>
      for standing in @unscored key standing.member.id {
        <a href="/members/{standing.member.id}">{standing.member.name}</a>
      }
    </p>
  }
}

// The bar is as long as the member's share of the best total.
view Lane(standing: Standing, best: Int) {
  <li class="lane card">
    <span
      class="place"
      class.gold={standing.place == 1}
      class.silver={standing.place == 2}
      class.bronze={standing.place == 3}
    >
      "{standing.place}"
    </span>
    <div class="score">
      <a class="name" href="/members/{standing.member.id}">{standing.member.name}</a>
      <strong class="total">"{standing.total}"</strong>
      <div class="bar" aria-hidden="true">
        <span class="bred" style.width="{standing.points * 100 / best}%"></span>
        <span class="shared" style.width="{standing.bonus * 100 / best}%"></span>
      </div>
      <small class="split-points">
        <span class="bred">"{standing.points} bred"</span>
        <span class="shared">"{standing.bonus} bonus"</span>
      </small>
    </div>
    <Shoal shoal={standing.shoal}/>
  </li>
}

view Totals(totals: ClubTotals) {
  <dl class="figures">
    <div><dt>"Broods confirmed"</dt><dd>"{totals.broods}"</dd></div>
    <div><dt>"Species bred"</dt><dd>"{totals.species}"</dd></div>
    <div><dt>"Fry raised"</dt><dd>{totals.fry.with_commas()}</dd></div>
    <div><dt>"From club stock"</dt><dd>"{totals.from_club_stock}"</dd></div>
  </dl>
}

view Latest(cards: [BroodCard]) {
  <div class="card stack latest">
    <h2>"Latest broods"</h2>
    <ul class="fish-list">
      for card in cards {
        vouch = card.vouch else continue
        <li>
          <Fish look={card.listed.species.look}/>
          <div>
            <a href="/broods/{card.id}">{card.listed.species.name}</a>
            <small class="muted">
              "{card.breeder.name} · {locale.date(vouch.day, :month_and_day)}"
            </small>
          </div>
          <span class="badge success">"+{vouch.points}"</span>
        </li>
      }
    </ul>
  </div>
}

const most_at_risk = 6

view AtRisk(holdings: [Holding]) {
  <div class="card stack at-risk">
    <h2>"Down to one tank"</h2>
    <ul class="fish-list">
      for i, holding in holdings if i < most_at_risk key holding.listed.id {
        <li>
          <Fish look={holding.listed.species.look}/>
          <div>
            <a href="/species/{holding.listed.id}">{holding.listed.species.name}</a>
            for member in holding.kept_by { <small class="muted">"Only {member.name}"</small> }
          </div>
        </li>
      }
    </ul>
    if holdings.size > most_at_risk {
      <a href="/species?at_risk=true">"And {holdings.size - most_at_risk} more"</a>
    }
  </div>
}
