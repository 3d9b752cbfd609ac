// How far a pickup has got.
import json { Json }

pub table Payment | label: Str {
  cash            | "cash"
  card            | "card"
}

// `missing` has the name of the item that the stand couldn't find.
pub type Reason = by_fan | by_manager | no_show | missing(Text) | unprepared

pub type Status = waiting | ready | collected(Payment) | canceled(Reason)

pub Payment is Json
pub Reason is Json
pub Status is Json

// An open pickup holds its goods.
pub fn Status.is_open(self) -> Bool { self is :waiting | :ready }

pub table Status.label(self) -> Str {
  :waiting      => "Waiting"
  :ready        => "Ready"
  :collected(_) => "Collected"
  :canceled(_)  => "Canceled"
}

// What the stand and the manager are told.
pub fn Status.detail(self) -> Text {
  match self {
    :waiting => "Not yet set aside"
    :ready => "Set aside"
    :collected(payment) => "Paid by {payment.label}"
    :canceled(:by_fan) => "The fan canceled"
    :canceled(:by_manager) => "A manager canceled"
    :canceled(:no_show) => "Nobody came"
    :canceled(:missing(item)) => "{item} was missing"
    :canceled(:unprepared) => "The stand couldn't prepare it"
  }
}
