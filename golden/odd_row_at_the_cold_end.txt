Balance point: -4.7 °C. Below it the pump falls short, and backup is needed.

Outdoor °C      Group
-6.6 and below  backup needed: off, evaporating too low
-6.5 to -4.8    backup needed
-4.7 to 16.9    pump alone
17.0 and above  no demand

Outdoor  Hours  Demand   Evap  Cond  Output  Power   COP  Backup  Group
     °C             kW     °C    °C      kW     kW            kW
    -25     12   10.50      -     -    0.00   0.00     -   10.50  backup needed: off, evaporating too low
    -20     48    9.25      -     -    0.00   0.00     -    9.25  backup needed: off, evaporating too low
    -15    160    8.00      -     -    0.00   0.00     -    8.00  backup needed: off, evaporating too low
    -10    390    6.75      -     -    0.00   0.00     -    6.75  backup needed: off, evaporating too low
     -5    760    5.50  -19.0  27.5    5.42   1.75  3.10    0.08  backup needed
      0   1350    4.25  -15.9  28.2    5.98   1.80  3.33    0.00  pump alone
      5   1420    3.00  -12.8  28.9    6.55   1.85  3.53    0.00  pump alone
     10   1380    1.75   -9.7  29.6    7.12   1.91  3.73    0.00  pump alone
     15   1340    0.50   -6.9  30.4    7.74   1.93  4.00    0.00  pump alone
     20   1900    0.00   -4.1  31.1    8.36   1.96  4.26    0.00  no demand

Group          Hours
no demand       1900
pump alone      5490
backup needed   1370
unsolved           0
total           8760

Energy                    kWh
heat demand           21745.0
  met by the pump     17201.4
  met by the backup    4543.6
  unsolved                0.0
electricity            9617.3
  used by the pump     5073.7
  used by the backup   4543.6

Seasonal COP, with the backup: 2.26
