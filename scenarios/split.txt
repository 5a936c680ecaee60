servers north east south west annex

roster math on north east south: Ana Bo
roster art on north west=2 annex: Cy

at 20 on north: add math Di
at 60 on east: remove math Bo; add art Bo
at 70 split north east | south west annex
at 200 on east: add math Eli
at 200 on annex: add art Flo
at 210 on south: read math
at 300 split north | east south west annex
at 400 on south: read math; read art
