import ../rules/day { Status }
import ../words

pub view StatusBadge(status: Status) {
  <span
    class="status"
    class.success={status is :travelling(_, _)}
    class.danger={status is :flagged(_, _)}
  >
    {words.status_name(status)}
  </span>
}
