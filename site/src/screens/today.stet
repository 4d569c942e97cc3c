// The first screen: the day's totals, what needs seeing to, and one tin to follow.
import icons { Icon }
import ../layout { Layout }
import ../parts/journey { Journey }
import ../parts/lid_art { LidArt }
import ../rules/day { Day, Tin }
import ../rules/records { CustomerId, Side }
import ../state
import ./attention { Attention }
import ./backups

// The travelling tin that comes after this one in the book, or else the first.
fn next_to_follow(day: Day, after: CustomerId?) -> Tin? {
  travelling = day.tins.filter(tin => tin.status is :travelling(_, _))
  position = travelling.find_where(tin => after == tin.id) else return travelling.first()
  travelling[(position + 1) % travelling.size]
}

view Today() at "/" in Layout {
  <title>"Lunch Tin Code Book"</title>
  <header>
    <hgroup>
      <h1>"Lunch Tin Code Book"</h1>
      <p>"Seven painted marks take each lunch across Mumbai, and bring the tin home again."</p>
      if state.is_untouched {
        <p>
          "This is an example to try. "
          <button class="link" on.click={backups.offer_empty_book()}>"Start your own book"</button>
        </p>
      }
    </hgroup>
    if not state.day.tins.is_empty() { <Totals day={state.day}/> }
  </header>
  if state.day.tins.is_empty() {
    <FirstSteps/>
  } else {
    <Attention/>
    <Following/>
  }
}

view Totals(day: Day) {
  <dl class="totals">
    <div>
      <dt>"Travelling"</dt><dd>"{day.tins.count(tin => tin.status is :travelling(_, _))}"</dd>
    </div>
    <div><dt>"Paused"</dt><dd>"{day.tins.count(tin => tin.status is :paused)}"</dd></div>
    <div><dt>"Flagged"</dt><dd>"{day.tins.count(tin => tin.status is :flagged(_, _))}"</dd></div>
  </dl>
}

view Following() {
  var chosen: CustomerId? = none
  live picked = if @chosen is some(id) { state.day.tin(id) } else { none }
  live followed = if @picked is none { next_to_follow(state.day, none) } else { @picked }

  tin = @followed else return

  <Journey key={tin.id} day={state.day} tin={tin}>
    <h2><a href="/tins/{Int(tin.id)}">"{tin.customer.name}'s tin"</a></h2>
    <p>
      <button
        id="another"
        class="link"
        on.click={
          @chosen = next_to_follow(state.day, tin.id)?.id
          Window.focus("another")
        }
      >
        "Show another"
      </button>
    </p>
  </Journey>
}

view FirstSteps() {
  book = state.book
  has_rounds = Side.all.all(side => book.rounds.any((_, round) => round.side == side))

  <div class="first-steps">
    <LidArt lid={none}/>
    <div>
      <h2>"Start your book"</h2>
      <ol class="list">
        <FirstStep href="/stations" is_done={not book.stations.is_empty()}>
          "Put your stations on the map"
        </FirstStep>
        <FirstStep href="/carriers" is_done={not book.carriers.is_empty()}>
          "Enter your carriers"
        </FirstStep>
        <FirstStep href="/rounds" is_done={has_rounds}>
          "Give them rounds of homes and of offices"
        </FirstStep>
        <FirstStep href="/rounds?of=trains" is_done={not book.trains.is_empty()}>
          "Join the stations by train"
        </FirstStep>
        <FirstStep href="/tins" is_done={false}>"Add a customer, and get their code"</FirstStep>
      </ol>
    </div>
  </div>
}

view FirstStep(href: Href, is_done: Bool, children: view()) {
  <li>
    if is_done { <Icon name={icons.circle_check}/> } else { <Icon name={icons.circle}/> }
    <a href={href}>children()</a>
    if is_done { <span class="badge success">"Done"</span> }
  </li>
}
