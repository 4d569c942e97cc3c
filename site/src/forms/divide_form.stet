import ../parts/lid_art { Chip }
import ../rules/records { Crew, DoorId, RoundId }
import ../state
import ../words
import ./change_form { ChangeForm, propose }
import ./crew_fields { CrewFields }
import ./editor
import ./entry { read_name }

pub view DivideForm(id: RoundId) {
  live old_name = words.round_name(state.book, id)
  var leaving = state.book.even_division(id)
  var name = "{@old_name} 2"
  var crew = Crew {}

  live doors = state.book.doors_on(id)
  live going = @doors.filter(door => @leaving.has(door))
  live lids_going = state.book.lids_at(@going)
  live lids_staying = state.book.lids_at(@doors) - @lids_going
  live proposal = propose(() => :divide(id, @going, read_name(@name, "the new round"), @crew))

  fn choose(door: DoorId, is_leaving: Bool) {
    @leaving.retain(other => other != door)
    if is_leaving {
      @leaving.push(door)
      editor.note(:door(door))
    }
  }

  <ChangeForm title="Divide {@old_name}" verb="Divide" proposal={@proposal}>
    <fieldset>
      <legend>"Doors for the new round"</legend>
      <div class="choices">
        for door_id in @doors {
          door = state.book.doors.get(door_id) else continue
          <label>
            <input
              type="checkbox"
              aria-label={door.name}
              checked={@leaving.has(door_id)}
              on.change={choose(door_id, checked)}
            />
            <span>
              <Chip mark={door.mark} paint={:green}/>
              " {door.name} "
              <span class="muted">"({state.book.lids_at([door_id])})"</span>
            </span>
          </label>
        }
      </div>
      <small class="shares muted">
        "Lids staying: {@lids_staying}. Leaving: {@lids_going}. The larger share keeps the round's mark."
      </small>
    </fieldset>
    <label>"Name of the new round" <input autocomplete="off" value={edit @name}/></label>
    <CrewFields crew={edit @crew}/>
  </ChangeForm>
}
