import icons { Icon }
import extra/sortable { Sortable }
import widgets/menus
import ../rules/records { CarrierId, Crew, Roster, Trip }
import ../state
import ../words
import ./editor

data Member { id: CarrierId, name: Text }

// The afternoon's list follows the morning's, until it's changed itself.
pub view CrewFields(edit crew: Crew) {
  live remaining = state.book.remaining(@crew)
  var is_same = @remaining.out == @remaining.back

  // Someone who has left can't be shown, so he mustn't be saved either.
  task forget_leavers {
    run while @crew != @remaining

    @crew = @remaining
  }

  // Someone who's already on a list has to stay the one who was picked for it.
  fn note_newcomers(listed: Roster) {
    for id in listed {
      if not @crew.out.has(id) and not @crew.back.has(id) { editor.note(:carrier(id)) }
    }
  }

  fn list_out(listed: Roster) {
    note_newcomers(listed)
    @crew.out = listed
    if @is_same { @crew.back = listed }
  }

  fn list_back(listed: Roster) {
    note_newcomers(listed)
    (@crew.back, @is_same) = (listed, false)
  }

  <div class="lists">
    <ListField trip={:out} listed={@crew.out} on.change={list_out(value)}/>
    <ListField trip={:back} listed={@crew.back} on.change={list_back(value)}/>
  </div>
  <label>
    <input
      type="checkbox"
      aria-label="Same carriers coming back"
      checked={@is_same}
      on.change={
        @is_same = checked
        if checked { @crew.back = @crew.out }
      }
    />
    <span>"Same carriers coming back"</span>
    <small>"On each list, the first who isn't away is in charge."</small>
  </label>
}

view ListField(trip: Trip, listed: Roster, on.change: Roster) {
  live rows = listed.map(id => Member { id, name: words.crew_member(state.book, id) })
  live others = words.alphabetical(
    state.book.carriers
      .filter((id, _) => not listed.has(id))
      .map((id, _) => (id, words.crew_member(state.book, id)))
  )

  fn reorder(move: sortable.Move<CarrierId>) {
    var moved: List<CarrierId> = copy listed
    move.apply(edit moved, id => id)
    on.change(moved)
  }

  <fieldset class="list-{trip.name}">
    <legend>"Carriers {trip.name}"</legend>
    <Sortable
      items={@rows}
      id={member => member.id}
      name={member => member.name}
      label="Carriers {trip.name}"
      on.move={reorder(value)}
    >
      view row(member) {
        <span class="member">{member.name}</span>
        <button
          type="button"
          class="ghost icon small"
          aria-label="Take {member.name} off the list {trip.name}"
          on.click={on.change(listed.filter(other => other != member.id))}
        >
          <Icon name={icons.x}/>
        </button>
      }
    </Sortable>
    if listed.is_empty() { <small class="muted">"Nobody"</small> }
    <menus.Menu class="small" aria-label="Add a carrier {trip.name}" disabled={@others.is_empty()}>
      view label() { <Icon name={icons.plus}/>"Add a carrier" }
      for (id, name) in @others key id {
        <menus.MenuItem on.click={on.change(listed + [id])}>{name}</menus.MenuItem>
      }
    </menus.Menu>
  </fieldset>
}
