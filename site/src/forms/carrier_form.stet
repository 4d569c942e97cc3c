import ../rules/records { Carrier, CarrierId, Limit }
import ../state
import ./change_form { ChangeForm, Removal, Unfinished, propose }
import ./entry { read_name }

const usual_limit = 30

fn read_limit(typed: Str) -> Limit fails Unfinished {
  Limit.of(typed.trim().to_int() else 0)
    else fail Unfinished { message: "The limit is a whole number of tins, from 1 up." }
}

pub view CarrierForm(id: CarrierId?) {
  live saved = records.find(state.book.carriers, id)
  var name = @saved?.name else ""
  var limit = "{@saved?.limit else usual_limit}"

  live is_away = @saved?.is_away else false
  live proposal = propose(() => :carrier(id, Carrier {
    name: read_name(@name, "the carrier"),
    limit: read_limit(@limit),
    is_away: @is_away,
  }))

  <ChangeForm
    title={if id is none { "New carrier" } else { "Edit carrier" }}
    proposal={@proposal}
    removal={id.map(known => Removal.allowed(:remove_carrier(known)))}
  >
    <label>"Name" <input autocomplete="off" value={edit @name}/></label>
    <label>"Most tins on one trip" <input inputmode="numeric" value={edit @limit}/></label>
  </ChangeForm>
}
