# Which Is the Real Ship

A plank-swapping contest between two shipyards, for the terminal.
