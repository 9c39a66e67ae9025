# territory
Fast analysis for bots in a skating duel, where used ice cracks and can't be crossed again.
