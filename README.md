# flatpattern

Unfolds sheet metal trays and brackets into laser cutting outlines and bending sheets.
