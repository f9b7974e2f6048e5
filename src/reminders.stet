// Tells whether a line brings up an old favor.
