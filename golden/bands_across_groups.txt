Balance point: -8.0 °C. Below it the pump falls short, and backup is needed.

Outdoor °C       Group
-20.1 and below  backup needed: off, evaporating too low
-20.0 to -8.1    backup needed
-8.0 to 16.9     pump alone
17.0 and above   no demand

   Outdoor  Hours  Demand   Evap  Cond  Output  Power   COP  Backup  Group
        °C             kW     °C    °C      kW     kW            kW
-30 to -20     12   10.50      -     -    0.00   0.00     -   10.50  backup needed: off, evaporating too low
-20 to -10    208    8.29  -21.2  31.9    4.94   1.79  2.76    3.34  backup needed
  -10 to 0    390    6.75  -15.0  34.3    5.98   1.94  3.08    0.77  backup needed
  -10 to 0    760    5.50  -10.6  36.1    6.73   2.06  3.26    0.00  pump alone
   0 to 10   2770    3.61   -4.4  39.0    7.99   2.22  3.60    0.00  pump alone
  10 to 20   2720    1.13    3.7  43.1    9.77   2.42  4.03    0.00  pump alone
  20 to 30   1900    0.00    9.7  46.5   11.20   2.59  4.33    0.00  no demand

Group          Hours
no demand       1900
pump alone      6250
backup needed    610
unsolved           0
total           8760

Energy                    kWh
heat demand           21745.0
  met by the pump     20623.3
  met by the backup    1121.7
  unsolved                0.0
electricity            7106.3
  used by the pump     5984.6
  used by the backup   1121.7

Seasonal COP, with the backup: 3.06
