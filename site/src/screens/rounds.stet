// The rounds of homes, of offices and of the railway.
import widgets/tabs
import ../layout { Layout }
import ./street_rounds { StreetRounds }
import ./train_rounds { TrainRounds }

table Sort | label: Str {
  homes    | "Homes"
  offices  | "Offices"
  trains   | "Trains"
}

view Rounds(edit of: Sort = :homes) at "/rounds" in Layout {
  <title>"Rounds"</title>
  <header>
    <hgroup>
      <h1>"Rounds"</h1>
      <p>"Who calls where. A mark only has to differ from its neighbors', which keeps it short."</p>
    </hgroup>
  </header>
  <tabs.Tabs
    id="rounds"
    aria-label="Kinds of round"
    items={Sort.all}
    selected={@of}
    on.select={@of = value}
  >
    view label(sort) { {sort.label} }
  </tabs.Tabs>
  <tabs.Panel id="rounds" class="stack">
    match @of {
      :homes => <StreetRounds side={:home}/>
      :offices => <StreetRounds side={:office}/>
      :trains => <TrainRounds/>
    }
  </tabs.Panel>
}
