// The high tides, on which a medusa can ride out to sea.
