# A castle with three wings. The jailer always carries the iron key.
start gate
goal throne

door gate yard
door yard stable
door yard hall
door hall gallery
door gallery throne gold

# The kitchens and what's under them
door hall kitchen
door kitchen cellar brass
door cellar jail
door jail crypt bone

# The tower
door yard tower iron
door tower belfry

# The chapel
door gallery chapel silver
door chapel vestry

pin iron jail
