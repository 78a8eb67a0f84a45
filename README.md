# Round for Late Broccoli

A tiny music notation for a school play's song, and for the reasons the broccoli is late.
