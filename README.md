# Sky Watchlist Matcher

A broker that matches each new telescope detection against astronomers' lists of sky positions.
