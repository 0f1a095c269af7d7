# Frost From Muffled Speech

Type what you'd say with your tongue stuck to a gatepost, and get a blueprint of the frost your breath would grow.
