A stand-in for version 21.02 of the wdr3600 firmware.
