// The register of customers, with each one's code.
import fields
import extra/data_table { DataTable }
import ../forms/editor
import ../layout { Layout }
import ../parts/lid_art { Code }
import ../parts/status { StatusBadge }
import ../rules/book { Book }
import ../rules/day { Tin }
import ../rules/lid { Lid }
import ../rules/records { CustomerId }
import ../state
import ../words

data Row {
  id: Int,
  name: Text,
  code: Text,
  old_paint: Text,
  home: Text,
  office: Text,
  status: Text,
}

pub Row is fields.Fields

// A stray tin has to be found by what's really on it, even if that's out of date.
fn old_paint(tin: Tin) -> Lid? {
  if tin.customer.painted == tin.lid { none } else { tin.customer.painted }
}

fn row_of(book: Book, tin: Tin) -> Row {
  Row {
    id: Int(tin.id),
    name: tin.customer.name,
    code: tin.lid?.code() else "",
    old_paint: old_paint(tin)?.code() else "",
    home: words.door_name(book, tin.customer.home),
    office: words.door_name(book, tin.customer.office),
    status: words.status_name(tin.status),
  }
}

view Tins() at "/tins" in Layout {
  live rows = state.day.tins.map(tin => row_of(state.book, tin))
  live columns = [
    data_table.column("name", "Customer"),
    data_table.column("code", "Code", also_shows: ["old_paint"]),
    data_table.column("home", "Home"),
    data_table.column("office", "Office"),
    data_table.column("status", "Status", filter: true),
  ]
  live table = data_table.table(@rows, row => "{row.id}", @columns, default_sort: "name")

  <title>"Tins"</title>
  <header>
    <hgroup>
      <h1>"Tins"</h1>
      <p>"Found a stray tin? Search for the code on its lid."</p>
    </hgroup>
    <button class="primary" on.click={editor.open(:customer(none))}>"Add a customer"</button>
  </header>
  <DataTable table={@table} label="Tins" empty="There are no customers yet.">
    view cell(row, field) {
      tin = state.day.tin(CustomerId(row.id)) else return
      match field {
        "name" => <a class="row-link" href="/tins/{row.id}">{row.name}</a>
        "code" => <div class="codes">
          <Code lid={tin.lid}/>
          if old_paint(tin) is some(lid) {
            <small class="old-paint">"Lid says {words.left_to_right(lid.code())}"</small>
          }
        </div>
        "status" => <StatusBadge status={tin.status}/>
        else => "{@table.cell_text(row, field)}"
      }
    }
  </DataTable>
}
