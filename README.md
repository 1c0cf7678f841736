# stray

Checks a registry's district birth and death counts before they go into the yearbook.
