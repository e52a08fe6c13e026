GASMANS
