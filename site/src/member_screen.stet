// One member: their shoal, where each of their points came from, and what they keep.
import locale
import ../../src/brood_cards { BroodCard }
import ../../src/lines { Holding }
import ../../src/standings
import ./fish { Fish }
import ./layout { Shell }
import ./shoal { Shoal }

view MemberScreen(id: Text) at "/members/{id}" in Shell {
  live sheet = await Server.standings.score_sheet(id)
  live holdings = await Server.lines.holdings()
  live standing = @sheet.standing

  <title>{@standing.member.name}</title>
  <h1>{@standing.member.name}</h1>
  <Shoal shoal={@standing.shoal} class="show-tank"/>
  <dl class="figures">
    <div>
      <dt>"Place"</dt>
      <dd>
        if @standing.total > 0 { "{@standing.place}" } else { "–" }
      </dd>
    </div>
    <div><dt>"Total"</dt><dd>"{@standing.total}"</dd></div>
    <div><dt>"For breeding"</dt><dd>"{@standing.points}"</dd></div>
    <div><dt>"For passing fish on"</dt><dd>"{@standing.bonus}"</dd></div>
  </dl>
  <div class="columns">
    <Earnings title="Species raised" cards={@sheet.bred} is_bonus={false}/>
    <Earnings title="Bred from their stock" cards={@sheet.supplied} is_bonus={true}/>
    <Kept holdings={@holdings.filter(holding => holding.kept_by.any(member => member.id == id))}/>
  </div>
}

view Earnings(title: Str, cards: [BroodCard], is_bonus: Bool) {
  <div class="card stack earnings">
    <h2>{title}</h2>
    if cards.is_empty() { <p class="muted">"None yet."</p> }
    <ul class="fish-list">
      for card in cards {
        vouch = card.vouch else continue
        <li>
          <Fish look={card.listed.species.look}/>
          <div>
            <a href="/broods/{card.id}">{card.listed.species.name}</a>
            <small class="muted">
              if is_bonus { "{card.breeder.name} · " }
              {locale.date(vouch.day)}
            </small>
          </div>
          <span class="badge success">"+{if is_bonus { vouch.bonus } else { vouch.points }}"</span>
        </li>
      }
    </ul>
  </div>
}

view Kept(holdings: [Holding]) {
  <div class="card stack kept">
    <h2>"In their tanks now"</h2>
    if holdings.is_empty() {
      <p class="muted">"Nothing that they've told the club about."</p>
    }
    <ul class="fish-list">
      for holding in holdings key holding.listed.id {
        <li>
          <Fish look={holding.listed.species.look}/>
          <div><a href="/species/{holding.listed.id}">{holding.listed.species.name}</a></div>
          if holding.kept_by.size == 1 { <span class="badge warning">"Only here"</span> }
        </li>
      }
    </ul>
  </div>
}
