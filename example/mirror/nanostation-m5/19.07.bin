A stand-in for version 19.07 of the nanostation-m5 firmware.
