import ../rules/records { CarrierId, Crew }
import ../state
import ../words

// The afternoon's carrier follows the morning's, until someone else is chosen for it.
pub view CrewFields(edit crew: Crew) {
  fn choose_out(id: CarrierId?) {
    if @crew.back == @crew.out { @crew.back = id }
    @crew.out = id
  }

  <div class="pair">
    <CarrierField label="Carrier out" chosen={@crew.out} on.choose={choose_out(value)}/>
    <CarrierField label="Carrier back" chosen={@crew.back} on.choose={@crew.back = value}/>
  </div>
}

view CarrierField(label: Str, chosen: CarrierId?, on.choose: CarrierId?) {
  live carriers =
    words.alphabetical(state.book.carriers.map((id, _) => (id, words.crew_member(state.book, id))))

  // A crew may still name someone who has left.
  live shown = if chosen is some(id) and state.book.carriers.has(id) { chosen } else { none }

  <label>
    {label}
    <select value={@shown} on.change={on.choose(value)}>
      <option value="">"Nobody"</option>
      for (id, name) in @carriers key id { <option value={Int(id)}>{name}</option> }
    </select>
  </label>
}
