# The office commits a write, and is cut off before either copy hears of it.
servers office east west
roster math on east west: Ana

at 50 on office: write math Bo
at 64 split office
at 200 on east: read math
