# A European air conditioner. Report 1 has its climate controls, and report 2 has its timer.

descriptor 11 01                    # report 1
descriptor 21 01  41 01             # 1 bit, up to 1
descriptor a5 70 6f 77 65 72  d0    # the setting "power"
descriptor 80                       # save
descriptor 21 03  31 01  41 05      # 3 bits, from 1 to 5
descriptor a3 66 61 6e  d0          # the setting "fan"
descriptor b1 02                    # 2 bits of padding
descriptor 61 01  73 c2 b0 43       # 1 decimal, in °C
descriptor 21 09  32 a0 00          # 9 bits, from 16.0
descriptor 42 2c 01  51 05          # to 30.0, in steps of 0.5
descriptor a6 74 61 72 67 65 74  d0 # the setting "target"
descriptor 21 0b  32 70 fe          # 11 bits, from -40.0
descriptor 42 58 02  51 01          # to 60.0, in steps of 0.1
descriptor a4 72 6f 6f 6d  c0       # the status "room"
descriptor 90                       # restore 1 bit, up to 1
descriptor a5 73 77 69 6e 67  d0    # the setting "swing"

descriptor 11 02                    # report 2
descriptor 21 0a  42 d0 02  51 0f   # 10 bits, up to 720, in steps of 15
descriptor 73 6d 69 6e              # in min
descriptor a5 74 69 6d 65 72  d0    # the setting "timer"
descriptor e0                       # end

report 01 32 b7 ee ab
report 02 5a 00
report 01 37 b7 5c ac
