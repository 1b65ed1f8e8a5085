A stand-in for version 23.05 of the wdr3600 firmware.
