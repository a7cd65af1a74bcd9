# lookalike

A library for C that finds differently typed Mongolian words that look the same on the page.
