servers north east south
roster free on north east south: Ana Bo
roster art on north east south
roster gym on north east south

# North is cut off for a second. Meanwhile, both art and gym try to book Ana.
at 100 split north
at 200 on north until 5000: if free has Ana; remove free Ana; add art Ana
at 300 on east until 5000: if free has Ana; remove free Ana; add gym Ana
at 1100 heal
