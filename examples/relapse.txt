# A stream that never stops going back to a broken link, though nothing moves after 5s. See the
# rule about recovery in NOTES.md. From 158s on, s tries s > x > d every 100s, and x salvages.
lifetime 40s

radio x 180 30
radio m 30 90
radio k 185 -20
radio l -110 -95
radio h 0 0
radio p 90 0
radio q 250 60
radio s 125 80
radio n 125 900
radio t 110 -90
radio u -170 40
radio j 280 -20
radio i 280 -120
radio a -60 -175
radio b 30 -215
radio c 125 -215
radio d 230 100

# h overhears h > m > s > x > d and h > p > x > d. Then x > d breaks, and h never hears of that.
at 0s send m d
at 1s send p d
at 2s move d 220 -200
at 2s move n 125 175
at 3s send s d
at 5s move q -90 0

# These keep the working links of those routes renewed, and give k and l good routes to d.
at 5s send d j every 10s until 3600s
at 9s send j d every 10s until 3600s
at 9s send a d every 10s until 3600s
at 10s send m x every 10s until 3600s
at 10s send p x every 10s until 3600s

# u, t and s take turns to ask for d. Each uses a good reply, but h answers too, and renews x > d by
# hearing its answer relayed. The one to s, as at 108s, ends s's distrust. So s believes the one to
# t, as at 152s, which it overhears, and which runs through s itself.
at 30s send u d every 50s until 3600s
at 52s send t d every 100s until 3600s
at 58s send s d every 50s until 3600s

# s spends its warning on a discovery that doesn't reach h.
at 59s send s n every 100s until 3600s
