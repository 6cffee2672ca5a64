Balance point: -5.9 °C. Below it the pump falls short, and backup is needed.

Outdoor °C       Group
-14.0 and below  backup needed: off, evaporating too low
-13.9 to -6.0    backup needed
-5.9 to 16.9     pump alone
17.0 and above   no demand

Outdoor  Hours  Demand   Evap  Cond  Output  Power   COP  Backup  Group
     °C             kW     °C    °C      kW     kW            kW
    -25     12   10.50      -     -    0.00   0.00     -   10.50  backup needed: off, evaporating too low
    -20     48    9.25      -     -    0.00   0.00     -    9.25  backup needed: off, evaporating too low
    -15    160    8.00      -     -    0.00   0.00     -    8.00  backup needed: off, evaporating too low
    -10    390    6.75  -21.1  32.2    5.06   1.80  2.81    1.69  backup needed
     -5    760    5.50  -16.1  34.2    5.92   1.92  3.08    0.00  pump alone
      0   1350    4.25  -11.1  36.3    6.81   2.06  3.31    0.00  pump alone
      5   1420    3.00   -6.1  38.6    7.83   2.18  3.59    0.00  pump alone
     10   1380    1.75   -1.1  41.1    8.90   2.33  3.82    0.00  pump alone
     15   1340    0.50    3.9  43.9   10.12   2.45  4.13    0.00  pump alone
     20   1900    0.00    8.9  46.8   11.35   2.60  4.37    0.00  no demand

Group          Hours
no demand       1900
pump alone      6250
backup needed    610
unsolved           0
total           8760

Energy                    kWh
heat demand           21745.0
  met by the pump     19234.9
  met by the backup    2510.1
  unsolved                0.0
electricity            8283.7
  used by the pump     5773.6
  used by the backup   2510.1

Seasonal COP, with the backup: 2.63
