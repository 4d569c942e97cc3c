import ../rules/records { CarrierId, Crew }
import ../state
import ../words

// The afternoon's carrier follows the morning's, until someone else is chosen for it.
pub view CrewFields(edit crew: Crew) {
  live remaining = state.book.remaining(@crew)

  // Someone who has left can only be shown as Nobody, so that's what has to be saved.
  task forget_leavers {
    run while @crew != @remaining

    @crew = @remaining
  }

  fn choose_out(id: CarrierId?) {
    if @crew.back == @crew.out { @crew.back = records.alone(id) }
    @crew.out = records.alone(id)
  }

  <div class="pair">
    <CarrierField label="Carrier out" chosen={@crew.out.first()} on.choose={choose_out(value)}/>
    <CarrierField
      label="Carrier back"
      chosen={@crew.back.first()}
      on.choose={@crew.back = records.alone(value)}
    />
  </div>
}

view CarrierField(label: Str, chosen: CarrierId?, on.choose: CarrierId?) {
  live carriers =
    words.alphabetical(state.book.carriers.map((id, _) => (id, words.crew_member(state.book, id))))

  <label>
    {label}
    <select value={chosen} on.change={on.choose(value)}>
      <option value="">"Nobody"</option>
      for (id, name) in @carriers key id { <option value={Int(id)}>{name}</option> }
    </select>
  </label>
}
