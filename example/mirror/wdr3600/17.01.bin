A stand-in for version 17.01 of the wdr3600 firmware.
