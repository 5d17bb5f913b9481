// What a GSTR-2B statement says that suppliers have reported.
import time { Date }
import ./entries { Entry, EntryKey }
import ./headings { Amounts }
import ./identity { document_key }
import ./money { Amount, max_entered }

// One invoice, with all of its rows added up.
pub data Record {
  name: Text,  // The supplier's, which a statement may leave out.
  gstin: Text,
  number: Text,
  date: Date,
  value: Amount,
  tax: Amounts,
  is_available: Bool,
} where value <= max_entered and tax.could_be_entered()

// A record has the key that its invoice would.
pub fn Record.key(self) -> EntryKey { :document(:purchase, document_key(@gstin, @number, @date)) }

// A record is an invoice's just if an entry with its GSTIN, number and date would be a copy of
// that.
pub proof fn is_matched_as_a_copy(record: Record, invoice: Entry, entered: Entry) {
  require entered.kind == :purchase and entered.gstin == record.gstin
  require entered.number == record.number and entered.date == record.date
  claim (record.key() == invoice.key()) == (entered.key() == invoice.key())
}

pub fn Record.supplier(self) -> Text {
  if @name.is_empty() { @gstin } else { @name }
}

pub fn Record.title(self) -> Text { "invoice {@number} from {@supplier()}" }
