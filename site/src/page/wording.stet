// What the page calls each kind of entry, and each outcome.
import ../tax/drafts { Field }
import ../tax/entries { Kind }
import ../tax/register { Line }

pub data Words { title: Text, one: Text, name: Text, about: Text }

pub fn words_for(kind: Kind) -> Words {
  match kind {
    :sale => Words {
      title: "Sales summaries",
      one: "sales summary",
      name: "Description",
      about: "One for each rate and each state sold to. Tax billed under the wrong heading is counted under the right one.",
    }
    :purchase => Words {
      title: "Purchase invoices",
      one: "purchase invoice",
      name: "Supplier",
      about: "Their tax is the month's new credit. A doubtful one is held back until it's settled.",
    }
    :customer_note => Words {
      title: "Credit notes to customers",
      one: "customer's note",
      name: "Customer",
      about: "These lower the tax on sales.",
    }
    :supplier_note => Words {
      title: "Credit notes from suppliers",
      one: "supplier's note",
      name: "Supplier",
      about: "These take credit back. One whose invoice hasn't been claimed waits until it is.",
    }
  }
}

pub fn field_label(kind: Kind, field: Field) -> Text {
  match field {
    :name => words_for(kind).name
    :gstin => "Supplier's GSTIN"
    :destination => "Sold to"
    :number => if kind.is_note() { "Note number" } else { "Invoice number" }
    :date => "Date"
    :against => "Against invoice"
    :category => "Category"
    :in_statement => "In GSTR-2B"
    :value => "Taxable value"
    :rate => "Rate (%)"
    :interstate => "Interstate tax (IGST)"
    :central => "Central tax (CGST)"
    :state => "State tax (SGST)"
  }
}

pub fn outcome_label(line: Line) -> Text {
  match line.outcome {
    :counted => if line.entry.kind == :purchase { "Claimed" } else { "Counted" }
    :held => "Held back"
    :refused => "Not claimable"
    :duplicate => "Entered twice"
    :waiting => "Waits for invoice"
  }
}
