import ../rules/records { CustomerId }
import ../state
import ./change_form { ChangeForm, Removal, propose }
import ./entry { MarkField, read_mark, read_name }
import ./place_field { PlaceField, TypedPlace }

pub view CustomerForm(id: CustomerId?) {
  live saved = records.find(state.book.customers, id)
  var name = @saved?.name else ""
  var home = TypedPlace(state.book, :home, @saved?.home)
  var office = TypedPlace(state.book, :office, @saved?.office)
  var mark = ""

  live proposal = propose(
    () => :customer(
      id,
      read_name(@name, "the customer"),
      @home.read(),
      @office.read(),
      read_mark(@mark),
    )
  )

  <ChangeForm
    title={if id is none { "New customer" } else { "Move or rename" }}
    proposal={@proposal}
    removal={id.map(known => Removal.allowed(:remove_customer(known)))}
  >
    <label>"Name" <input autocomplete="off" value={edit @name}/></label>
    <PlaceField label="Home" place={edit @home}/>
    <PlaceField label="Office" place={edit @office}/>
    <MarkField label="Tin number" typed={edit @mark} current={@saved?.tin}/>
  </ChangeForm>
}
