radio ann 0 0
radio bob 100 0
radio cat 170 60
radio dan 240 0
radio eve 170 -60
at 0s send ann dan
at 1s move eve 170 -300
at 2s send ann dan
