// Returns how many flows, gaps and debts a fluid is holding, so that tests can watch its memory.
pub fn count_held<Flow: Key + Copy + Owned>(fluid: Fluid<Flow>) -> Int {
  fluid.busy.size + fluid.gaps.size + ledger.count_debts(fluid.debts)
}
