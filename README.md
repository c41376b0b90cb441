# Whale Click Train Separator

A library for Rust programs that untangles overlapping sperm whale clicks into separate trains, by
rhythm, strength and direction, and sets aside the echoes from the sea surface.
