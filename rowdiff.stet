// Compares two versions of a list, and gives the steps that turn the old one into the new one.
