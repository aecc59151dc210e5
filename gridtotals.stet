// Grid totals for planning zones. This file has the functions that C calls.
