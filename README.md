# Flags on Moving Ice

`iceflags BEFORE AFTER` compares two surveys of the markers on an ice runway.
