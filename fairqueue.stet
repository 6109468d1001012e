// A weighted fair queue for items of unequal size.

pub module
