A stand-in for version 22.03 of the nanostation-m5 firmware.
