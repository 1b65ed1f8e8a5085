A stand-in for version 19.07 of the wdr3600 firmware.
