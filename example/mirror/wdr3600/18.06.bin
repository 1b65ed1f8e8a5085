A stand-in for version 18.06 of the wdr3600 firmware.
