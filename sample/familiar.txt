# Acronyms that every reviewer knows
DNA
USDA
