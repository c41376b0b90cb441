// Untangles overlapping whale clicks into separate trains.
