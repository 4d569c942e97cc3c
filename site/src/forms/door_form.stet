import ../rules/book { DoorEntry }
import ../rules/records { DoorId, RoundId, Side }
import ../state
import ./change_form { ChangeForm, Removal, propose }
import ./entry { MarkField, RoundField, read_mark, read_name }

pub view DoorForm(id: DoorId?, side: Side, first_round: RoundId?) {
  live saved = entry.record(state.book.doors, id)
  var name = @saved?.name else ""
  var round = first_round
  var mark = ""

  live proposal = propose(
    () => :door(
      id,
      DoorEntry { name: read_name(@name, "the {side.name}"), side, round: @round },
      read_mark(@mark),
    )
  )
  live removal: Removal = match id {
    none => :not_offered
    some(known) if state.book.lids_at([known]) == 0 => :allowed(:remove_door(known))
    else => :blocked("It can't be removed while it has customers.")
  }

  <ChangeForm
    title="{if id is none { "New" } else { "Edit" }} {side.name}"
    proposal={@proposal}
    removal={@removal}
  >
    <label>"Name" <input autocomplete="off" value={edit @name}/></label>
    <RoundField label="Round" side={side} round={edit @round}/>
    <MarkField typed={edit @mark} current={@saved?.mark}/>
  </ChangeForm>
}
