# facade

A library for a C++ city generator. It splits plain building blocks into floors, bays, doors and
windows, by an artist's weighted rules and a repeatable seed.
