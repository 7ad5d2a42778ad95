# A heat pump whose modes and switches have named choices.

descriptor 11 01                    # report 1
descriptor 21 01  41 01             # 1 bit, up to 1
descriptor f4 00  6f 66 66          # 0 is "off"
descriptor f4 01 01  6f 6e          # 1 is "on"
descriptor a5 70 6f 77 65 72  d0    # the setting "power"
descriptor 80                       # save
descriptor f0                       # no choices
descriptor 21 03  41 05             # 3 bits, up to 5
descriptor a4 6d 6f 64 65           # the name "mode"
descriptor f6 01 04  68 65 61 74    # 4 is "heat"
descriptor f5 00  61 75 74 6f       # 0 is "auto"
descriptor f6 01 01  63 6f 6f 6c    # 1 is "cool"
descriptor d0                       # the setting with that name
descriptor f0                       # no choices
descriptor a3 66 61 6e  d0          # the setting "fan"
descriptor 90                       # restore 1 bit, up to 1, with "off" and "on"

descriptor 11 02                    # report 2
descriptor a3 65 63 6f  d0          # the setting "eco"
descriptor 21 02  41 03             # 2 bits, up to 3
descriptor f7 01 03  66 61 75 6c 74 # 3 is "fault", beside "off" and "on"
descriptor a4 70 75 6d 70  c0       # the status "pump"
descriptor e0                       # end

report 01 14
report 02 07
report 01 b9
