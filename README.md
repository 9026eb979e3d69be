# fairbits

Extracts fair bits from crooked coins, dice and noise readings, without knowing their bias.
