# Lanes
An editable road network for a C++ map editor. SPEC.md says what it is for.
