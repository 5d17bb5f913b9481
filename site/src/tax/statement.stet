// What a GSTR-2B statement says that suppliers have reported.
import time { Date }
import ./entries { EntryKey }
import ./headings { Amounts }
import ./identity { document_key }
import ./money { Amount, max_entered }

// One invoice, with all of its rows added up.
pub data Record {
  name: Text,  // The supplier's, which a statement may leave out.
  gstin: Text,
  number: Text,
  date: Date,
  value: Amount,
  tax: Amounts,
  is_available: Bool,
} where value <= max_entered and tax.could_be_entered()

// A record has the key that its invoice would.
pub fn Record.key(self) -> EntryKey { :document(:purchase, document_key(@gstin, @number, @date)) }

pub fn Record.supplier(self) -> Text {
  if @name.is_empty() { @gstin } else { @name }
}

pub fn Record.title(self) -> Text { "invoice {@number} from {@supplier()}" }
