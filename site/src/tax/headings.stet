// The three headings that tax falls under, and sums of money that are kept apart by heading.
import ./money { Amount, Rupees, is_whole, max_entered, nearest_rupee }

pub table Heading | label: Str   | word: Str    | code: Str {
  interstate      | "Interstate" | "interstate" | "IGST"
  central         | "Central"    | "central"    | "CGST"
  state           | "State"      | "state"      | "SGST"
}

// A supply is local if it stays in one state.
pub table Supply | label: Str {
  local          | "Local"
  interstate     | "Interstate"
}

pub data Amounts { interstate: Amount = 0, central: Amount = 0, state: Amount = 0 }

pub fn Amounts.under(self, heading: Heading) -> Amount {
  match heading {
    :interstate => @interstate
    :central => @central
    :state => @state
  }
}

// Most claims about money read it through `under`.
pub proof fn headings_are_kept_apart(tax: Amounts) {
  claim tax.under(:interstate) == tax.interstate
  claim tax.under(:central) == tax.central and tax.under(:state) == tax.state
}

pub fn Amounts.add(edit self, heading: Heading, change: Rupees) {
  match heading {
    :interstate => @interstate += change
    :central => @central += change
    :state => @state += change
  }
}

pub fn Amounts.total(self) -> Amount {
  claim result == @under(:interstate) + @under(:central) + @under(:state)

  @interstate + @central + @state
}

pub fn Amounts.could_be_entered(self) -> Bool {
  max(@interstate, max(@central, @state)) <= max_entered
}

pub fn Amounts.plus(self, other: Amounts) -> Amounts {
  claim every heading: Heading {
    result.under(heading) == @under(heading) + other.under(heading)
  }

  Amounts {
    interstate: @interstate + other.interstate,
    central: @central + other.central,
    state: @state + other.state,
  }
}

// Returns what's left under each heading once `other` has been taken from it, or zero.
pub fn Amounts.beyond(self, other: Amounts) -> Amounts {
  claim every heading: Heading {
    result.under(heading) == max(@under(heading) - other.under(heading), 0)
  }

  Amounts {
    interstate: max(@interstate - other.interstate, 0),
    central: max(@central - other.central, 0),
    state: max(@state - other.state, 0),
  }
}

pub fn Amounts.at_most(self, limit: Amounts) -> Amounts {
  claim every heading: Heading {
    result.under(heading) == min(@under(heading), limit.under(heading))
  }

  Amounts {
    interstate: min(@interstate, limit.interstate),
    central: min(@central, limit.central),
    state: min(@state, limit.state),
  }
}

pub spec fn Amounts.are_whole(self) -> Bool {
  is_whole(@interstate) and is_whole(@central) and is_whole(@state)
}

pub fn Amounts.to_nearest_rupees(self) -> Amounts {
  Amounts {
    interstate: nearest_rupee(@interstate),
    central: nearest_rupee(@central),
    state: nearest_rupee(@state),
  }
}

// Whether all of this tax is under the headings that such a supply is charged under.
pub fn Amounts.suits(self, supply: Supply) -> Bool {
  match supply {
    :local => @interstate == 0
    :interstate => @central == 0 and @state == 0
  }
}

// Puts tax under the right headings. Local tax is halved, and an odd paisa goes to central.
pub fn Supply.split(self, tax: Amount) -> Amounts {
  claim result.total() == tax and result.suits(self)
  claim 0 <= result.central - result.state <= 0.01

  half = Rupees.units(tax.units / 2)
  match self {
    :local => Amounts { central: tax - half, state: half }
    :interstate => Amounts { interstate: tax }
  }
}

expect Supply.local.split(10.01) == Amounts { central: 5.01, state: 5 }
expect Supply.interstate.split(10.01) == Amounts { interstate: 10.01 }
