// A request's status, in its color.
import ../../share/statuses { Status }

table tone(status: Status) -> Literal {
  :waiting              => "warning"
  :approved             => "success"
  :declined or :revoked => "danger"
  :withdrawn            => ""
}

pub view StatusBadge(status: Status) { <span class="badge {tone(status)}">{status.label}</span> }
