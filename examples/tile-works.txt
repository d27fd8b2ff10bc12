# A continuous mill for tile bodies. The figures are made up, so measure your own.

[circuit]
sieves_um = 2000 1000 500 250 125 63  # from coarse to fine
holdup_t = 20                         # the dry mass that the mill holds
power_kw = 600
cut_um = 125                          # what stays on this sieve goes back to the mill
bypass_percent = 5                    # optional: the fines that go back with it
return_seconds = 300                  # the mean time to get back
return_capacity_t_per_h = 40          # optional: the most that the return line can carry
target_um = 63                        # the product is fine enough when this sieve
target_residue_percent = 12           # holds back at most this much of it

# Breakage rates are first-order. If a fraction p breaks in a minute, the rate is -ln(1 - p).
[mineral clay]
# Staying on         2000  1000   500   250   125    63   pan
feed_percent        =  10    10    10    10    10    10    40
breakage_per_minute = 0.8   0.7   0.6   0.5   0.4   0.3
split 2000          =        20    15    10    10     5    40
split 1000          =              20    15    10    10    45
split 500           =                    20    15    10    55
split 250           =                          20    15    65
split 125           =                                25    75
split 63            =                                     100

[mineral feldspar]
# Staying on         2000  1000   500   250   125    63   pan
feed_percent        =  15    25    25    15    10     5     5
breakage_per_minute = 0.16 0.14  0.11  0.08  0.06  0.04
split 2000          =        40    22    13     8     6    11
split 1000          =              40    22    13     8    17
split 500           =                    40    22    13    25
split 250           =                          40    22    38
split 125           =                                40    60
split 63            =                                     100

[mineral sand]
# Staying on         2000  1000   500   250   125    63   pan
feed_percent        =   0    10    35    35    15     4     1
breakage_per_minute = 0.08 0.07  0.05  0.04  0.03  0.02
split 2000          =        50    22    11     6     4     7
split 1000          =              50    22    11     6    11
split 500           =                    50    22    11    17
split 250           =                          50    22    28
split 125           =                                50    50
split 63            =                                     100

# A recipe may also have its own target_um or target_residue_percent, in place of the circuit's.
[recipe wall]
clay = 65
feldspar = 20
sand = 15

[recipe porcelain]
clay = 40
feldspar = 45
sand = 15
