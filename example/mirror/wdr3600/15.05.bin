A stand-in for version 15.05 of the wdr3600 firmware.
