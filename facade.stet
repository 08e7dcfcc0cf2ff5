// Splits the walls of plain building blocks into floors, bays, doors and windows, by an artist's
// weighted rules and a seed.
