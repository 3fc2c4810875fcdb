# interactions

Decides what happens when two tagged things meet, and checks groups for pairs that must be kept apart.
