model,from,to
wdr3600,15.05,18.06
wdr3600,15.05,19.07
wdr3600,17.01,19.07
wdr3600,17.01,21.02
wdr3600,18.06,23.05
wdr3600,19.07,23.05
wdr3600,21.02,23.05
nanostation-m5,19.07,22.03
