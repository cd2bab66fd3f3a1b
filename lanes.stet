// An editable road network that connects the lanes at its junctions.
