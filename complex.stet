// Complex numbers.

pub module
