// These let tests watch a ledger's memory.

pub fn count_debts(ledger: Ledger) -> Int { ledger.debts.size }

pub fn longest_denominator(ledger: Ledger) -> Int {
  ledger.debts.unordered().map(debt => debt.span.denominator_bits()).max() else 0
}
