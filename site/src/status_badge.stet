// The word for how far a pickup has got, which is the same for fans, workers and managers.
import ../../share/status { Status }

pub view StatusBadge(of: Status) {
  <span class="badge {tone(of)}">{of.label()}</span>
}

table tone(of: Status) -> Literal {
  :waiting      => "warning"
  :ready        => "success"
  :collected(_) => "primary"
  :canceled(_)  => ""
}
