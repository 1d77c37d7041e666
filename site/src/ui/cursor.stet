// Builds on the map from the keyboard.
