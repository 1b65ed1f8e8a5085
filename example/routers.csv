router,model,version,target,status
Gurb-Església,wdr3600,15.05,23.05,active
Vic-Seminari,wdr3600,17.01,23.05,active
Tona-Castell,wdr3600,21.02,23.05,retired
Seva-Dipòsit,nanostation-m5,?,22.03,active
