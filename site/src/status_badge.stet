import ../../src/workflow { Status }

pub table label(status: Status) -> Str {
  :to_correct => "To correct"
  :to_knit    => "To knit"
  :closed     => "Closed"
  :withdrawn  => "Withdrawn"
}

table tone(status: Status) -> Literal {
  :to_correct => "warning"
  :to_knit    => "primary"
  :closed     => "success"
  :withdrawn  => "muted"
}

pub view StatusBadge(status: Status) { <span class="badge {tone(status)}">{label(status)}</span> }
