// Finds differently typed Mongolian words that look the same on the page.
