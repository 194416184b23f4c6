// Writes typed rows as database bulk-load text.

pub module
