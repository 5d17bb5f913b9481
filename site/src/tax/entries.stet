// What the consultant enters: sales summaries, purchase invoices and credit notes.
import time { Date }
import ./faults { is_overruled }
import ./headings { Amounts }
import ./identity { DocumentKey, document_key, is_respaced, reads_alike, share_a_financial_year }
import ./money { Amount, Rate, max_entered, percent }
import ./states { State }

pub table Kind  | noun: Str     | is_from_supplier: Bool {
  sale          | "sale"        | false
  purchase      | "invoice"     | true
  customer_note | "credit note" | false
  supplier_note | "credit note" | true
}

// What a purchase was for, which decides whether its tax may be claimed.
pub table Category | label: Str {
  stock            | "Stock for sale"
  services         | "Shop services and rent"
  equipment        | "Equipment"
  vehicles         | "Cars and scooters"
  food             | "Food and catering"
  building         | "Building work"
  personal         | "Personal use or gifts"
}

// Something about an entry that needs an answer. The consultant may overrule only those that are a
// matter of judgment. `not_in_statement` goes by an invoice's box, and `no_record` by statements.
pub table Doubt    | label: Str                    | can_be_accepted: Bool {
  duplicate        | "Entered twice"               | false
  blocked          | "Blocked category"            | false
  too_late         | "Too late"                    | false
  bad_gstin        | "No valid GSTIN"              | false
  wrong_heading    | "Wrong heading"               | false
  too_early        | "Dated after this month"      | false
  not_in_statement | "Not in GSTR-2B"              | false
  no_record        | "Not in GSTR-2B"              | false
  unavailable      | "Unavailable in GSTR-2B"      | false
  unlike_record    | "Differs from GSTR-2B"        | true
  blocked_earlier  | "Blocked in an earlier month" | true
  uneven_halves    | "Uneven halves"               | true
  wrong_amount     | "Tax doesn't match rate"      | true
  unknown_rate     | "Unlisted rate"               | true
  lookalike        | "Looks like another"          | true
  unknown_invoice  | "Invoice not on file"         | true
  missing_invoice  | "Invoice not in this month"   | false
}

pub fn Doubt.is_about_gstr2b(self) -> Bool {
  self is :not_in_statement | :no_record | :unavailable | :unlike_record
}

pub data Entry {
  id: Int,
  kind: Kind,
  name: Text,         // The supplier or the customer, or what a sales summary covers.
  number: Text = "",  // A sales summary has none.
  date: Date,
  value: Amount,
  rate: Rate?,   // This is none for a bill that has goods at several rates.
  tax: Amounts,  // As it was billed, whether or not that's right.

  destination: State? = none,  // Where the shop sent the goods, or none for its own state.

  gstin: Text = "",  // The supplier's, as it was typed.
  category: Category = :stock,
  is_in_statement: Bool = true,  // Whether the supplier has reported it, so that GSTR-2B lists it.
  against: Text = "",            // The number of the invoice that a supplier's credit note reduces.

  // The numbers that an invoice had before it took its record's, which its notes may still name.
  // It's none rather than empty so that it takes no room in the browser's storage.
  former_numbers: List<Text>? = none,

  accepted: List<Doubt> = [],
  brought: Brought? = none,  // It follows an earlier month's entry. See later_versions.stet.
} where value <= max_entered and tax.could_be_entered()

pub data Brought {
  origin: Int,                // The id of the entry whose details it has.
  has_own_box: Bool = false,  // Whether its own month has answered about GSTR-2B.
}

// An entry and its followers, which were brought forward from it, have the same origin.
pub fn Entry.origin(self) -> Int { @brought?.origin else @id }

pub fn Entry.has_own_box(self) -> Bool { @brought?.has_own_box else false }

pub fn Entry.brought_forward(self) -> Entry {
  Entry { ..self, brought: Brought { origin: @origin() } }
}

// Its details are what its form has, apart from the GSTR-2B box.
pub fn Entry.with_details_of(self, other: Entry) -> Entry {
  Entry {
    ..other,
    id: @id,
    is_in_statement: @is_in_statement,
    former_numbers: @former_numbers,
    accepted: @accepted,
    brought: @brought,
  }
}

pub fn Entry.has_details_of(self, other: Entry) -> Bool { @with_details_of(other) == self }

pub type EntryKey = summary(id: Int) | document(Kind, DocumentKey)

// Entries with the same key are copies of one document. A sales summary isn't a document, and so is
// only ever the same as itself.
pub fn Entry.key(self) -> EntryKey {
  if @kind == :sale {
    :summary(@id)
  } else {
    :document(@kind, document_key(@gstin, @number, @date))
  }
}

// An invoice or a note that's entered again is the same one, however its number and its GSTIN are
// spaced, and whichever day of the financial year it's given.
pub proof fn respaced_is_the_same(one: Entry, other: Entry) {
  require one.kind == other.kind and one.kind != :sale
  require is_respaced(one.gstin, other.gstin) and is_respaced(one.number, other.number)
  require share_a_financial_year(one.date, other.date)
  claim one.key() == other.key()

  identity.squeezing_drops_only_spacing(one.gstin, other.gstin)
  identity.squeezing_drops_only_spacing(one.number, other.number)
}

// An entry is never taken for a repeat of a different one.
pub proof fn others_are_kept_apart(one: Entry, other: Entry) {
  require one.key() == other.key()
  claim one.kind == other.kind
  claim if one.kind == :sale { one.id == other.id }
  claim if one.kind != :sale {
    reads_alike(one.gstin, other.gstin)
      and reads_alike(one.number, other.number)
      and share_a_financial_year(one.date, other.date)
  }

  identity.squeezing_drops_only_spacing(one.gstin, other.gstin)
  identity.squeezing_drops_only_spacing(one.number, other.number)
}

// Names the entry in a sentence, as in "invoice KE/42 from Kaveri Electricals".
pub fn Entry.title(self) -> Text {
  match @kind {
    :sale => "sale “{@name}”"
    :customer_note => "credit note {@number} to {@name}"
    :purchase | :supplier_note => "{@kind.noun} {@number} from {@name}"
  }
}

pub fn Entry.numbers(self) -> List<Text> { (@former_numbers else []) + [@number] }

pub fn Entry.rate_text(self) -> Text { @rate.map(percent) else "mixed" }

pub fn Entry.has_accepted(self, doubt: Doubt) -> Bool {
  claim result == is_overruled(self, doubt)

  doubt.can_be_accepted and @accepted.has(doubt)
}

pub fn Kind.is_note(self) -> Bool { self is :customer_note | :supplier_note }
