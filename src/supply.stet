// For claims: what a line asks of a lot, and whether the lot has it.
import ./entry { Form, Quantity }

// How much there is of one lot. It has no skeins unless it's yarn, and nothing once it's used up.
pub spec data Supply { weight: Int, skeins: Int }

pub spec fn skeins_in(form: Form) -> Int {
  if form is :yarn(skeins) { skeins } else { 0 }
}

pub spec fn Supply.has(self, quantity: Quantity) -> Bool {
  match quantity {
    :weight(wanted) => wanted <= @weight and @skeins == 0
    :skeins(wanted) => wanted <= @skeins
    :everything => @weight > 0
  }
}

pub spec fn Supply.asked(self, quantity: Quantity) -> Supply {
  match quantity {
    :weight(wanted) => Supply { weight: wanted, skeins: 0 }
    :skeins(wanted) => Supply { weight: @weight * wanted / max(@skeins, 1), skeins: wanted }
    :everything => self
  }
}

pub spec fn Supply.minus(self, other: Supply) -> Supply {
  Supply { weight: @weight - other.weight, skeins: @skeins - other.skeins }
}
