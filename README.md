# fleettree
Compresses the settings of a fleet of machines into a tree of shared defaults.
