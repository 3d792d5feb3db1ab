# snippets

A Stet package that expands text snippets with numbered blanks, nested defaults and transformed copies.
