import ./digest { digest }

// Tells one column's ledger from another's. Its text is the end of the ledger's file name.
pub data LedgerId { text: Text }

// The id that a heading starts with. A rename can give it to another, so ask `Memory.ledger_id`
// which one a column has now.
pub fn LedgerId.first_for(heading: Str) -> LedgerId { LedgerId { text: digest(heading) } }
