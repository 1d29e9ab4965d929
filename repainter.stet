// Finds a short stream of orders that turns one text terminal screen into the next.

pub module
