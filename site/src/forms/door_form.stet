import ../rules/book { Book, DoorEntry }
import ../rules/records { DoorId, RoundId, Side }
import ../state
import ./change_form { ChangeForm, Removal, propose }
import ./entry { MarkField, RoundField, read_mark, read_name }

fn removal_of(book: Book, id: DoorId) -> Removal {
  if book.lids_at([id]) > 0 {
    return :blocked("It can't be removed while it has customers.")
  }

  :allowed(:remove_door(id))
}

pub view DoorForm(id: DoorId?, side: Side, first_round: RoundId?) {
  live saved = records.find(state.book.doors, id)
  var name = @saved?.name else ""
  var round = first_round
  var mark = ""

  live proposal = propose(
    () => :door(
      id,
      DoorEntry { name: read_name(@name, "the {side.name}"), side, round: @round },
      read_mark(@mark),
    )
  )

  <ChangeForm
    title="{if id is none { "New" } else { "Edit" }} {side.name}"
    proposal={@proposal}
    removal={id.map(known => removal_of(state.book, known))}
  >
    <label>"Name" <input autocomplete="off" value={edit @name}/></label>
    <RoundField label="Round" side={side} round={edit @round}/>
    <MarkField typed={edit @mark} current={@saved?.mark}/>
  </ChangeForm>
}
