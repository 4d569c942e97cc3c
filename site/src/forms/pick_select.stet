import ../rules/overlap { Pick }
import ./editor

// A select of the book's records, which notes each pick. `blank` is the label for choosing none.
pub view PickSelect<K: Shown + Copy + Owned>(
  edit chosen: K?,
  choices: List<(K, Text)>,
  as_pick: fn(K) -> Pick,
  blank: Str,
  ...select,
) {
  <select
    value={@chosen}
    on.change={
      @chosen = choices.first_where(it => "{it.0}" == value)?.0
      if @chosen is some(id) { editor.note(as_pick(id)) }
    }
    ...
  >
    <option value="">{blank}</option>
    for (id, name) in choices key "{id}" {
      <option value="{id}">{name}</option>
    }
  </select>
}
