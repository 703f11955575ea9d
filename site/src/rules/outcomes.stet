// What a cell of the comparison comes to, whether it's a line item's or a formula's.
import ./amounts { Amount, Scale }
import ./quotients { Quotient }
import ./values { Status }

pub type Quantity = money(Amount) | quotient(Quotient)

// `no_total` is for the total of something that's never added up, whatever the figures are.
pub type Outcome = undetermined | meaningless | no_total | number(Quantity, Status)

pub fn Outcome.quantity(self) -> Quantity? {
  if self is :number(quantity, _) { quantity } else { none }
}

pub fn Outcome.status(self) -> Status? {
  if self is :number(_, status) { status } else { none }
}

pub fn Outcome.label(self) -> Text {
  match self {
    :undetermined => "not determined"
    :meaningless => "not meaningful"
    :no_total => "no total"
    :number(_, status) => status.name
  }
}

// For a spreadsheet.
pub fn Quantity.plain(self, scale: Scale) -> Text {
  match self {
    :money(amount) => amounts.plain(amount, scale)
    :quotient(quotient) => quotient.plain()
  }
}

// For the working.
pub fn Quantity.full(self, scale: Scale) -> Text {
  match self {
    :money(amount) => amounts.exact(amount, scale)
    :quotient(quotient) => quotient.full()
  }
}

// For the table.
pub fn Quantity.rounded(self, scale: Scale) -> Text {
  match self {
    :money(amount) => amounts.rounded(amount, scale)
    :quotient(quotient) => quotient.rounded()
  }
}

// For the chart, which goes by whole numbers.
pub fn Quantity.height(self) -> i128 {
  match self {
    :money(amount) => amount
    :quotient(quotient) => quotient.height()
  }
}
