# Five radios in a valley. From bob there are two ways to dan.
#
#                 cat
#   ann --- bob <     > dan
#                 eve
range 100
radio ann 0 0
radio bob 100 0
radio cat 170 60
radio dan 240 0
radio eve 170 -60

at 1s send ann dan               # needs a discovery
at 2s send dan ann               # dan learned the way from the first packet
at 3s show bob
at 3s move eve 170 -300 over 2s
at 5s send ann dan               # eve has gone, so bob salvages it through cat
at 6s show bob
at 7s crash cat
at 8s send ann dan               # now bob has no substitute
at 9s send ann dan               # ann asks again, until cat is back
at 11s restart cat
