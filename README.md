# bulkload

Writes typed rows as database bulk-load text, with arrays, records and ranges quoted at every level
of nesting.
