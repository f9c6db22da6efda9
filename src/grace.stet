// The 72 hours that a household is given to rank, after the office has done something to it.
