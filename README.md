# The Nervous Spellbook
A card game played inside a booklet of folded sheets, served over plain TCP.
