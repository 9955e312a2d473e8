// The words and small pieces with which every screen describes a flag.
import ../../share/comparison { Scope }
import ../../src/flags { Status }

pub table scope_label(scope: Scope) -> Str {
  :job        => "Same job"
  :department => "Department"
  :company    => "Whole company"
}

pub table status_label(status: Status) -> Str {
  :waiting   => "Waiting"
  :lapsed    => "Not decided"
  :withdrawn => "Withdrawn"
  :kept      => "Kept"
  :carried   => "Carried over"
}

pub view StatusBadge(status: Status) {
  <span
    class="badge"
    class.warning={status is :waiting}
    class.danger={status is :withdrawn}
    class.success={status is :kept}
    class.primary={status is :carried}
  >
    {status_label(status)}
  </span>
}

pub fn peer_count(holders: Int, peers: Int) -> Text {
  "{holders.with_commas()} of {peers.with_noun("peer", "peers")}"
}
