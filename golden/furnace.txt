Balance point: -8.0 °C. Below it the pump falls short, and backup is needed.
Economic changeover: 2.1 °C.

Outdoor °C       Group
-20.1 and below  backup needed: off, evaporating too low
-20.0 to -8.1    backup needed
-8.0 to 16.9     pump alone
17.0 and above   no demand

Outdoor  Hours  Demand   Evap  Cond  Output  Power   COP  Backup  Unmet  Group
     °C             kW     °C    °C      kW     kW            kW     kW
    -25     12   10.50      -     -    0.00   0.00     -   10.50   0.00  backup needed: off, evaporating too low
    -20     48    9.25  -25.0  30.6    4.36   1.69  2.58    9.25   0.00  backup needed
    -15    160    8.00  -20.0  32.3    5.12   1.82  2.81    8.00   0.00  backup needed
    -10    390    6.75  -15.0  34.3    5.98   1.94  3.08    6.75   0.00  backup needed
     -5    760    5.50  -10.6  36.1    6.73   2.06  3.26    0.00   0.00  pump alone
      0   1350    4.25   -6.5  38.0    7.55   2.16  3.50    0.00   0.00  pump alone
      5   1420    3.00   -2.4  40.0    8.40   2.27  3.70    0.00   0.00  pump alone
     10   1380    1.75    1.7  42.0    9.29   2.37  3.91    0.00   0.00  pump alone
     15   1340    0.50    5.7  44.3   10.25   2.47  4.15    0.00   0.00  pump alone
     20   1900    0.00    9.7  46.5   11.20   2.59  4.33    0.00   0.00  no demand

Group          Hours
no demand       1900
pump alone      6250
backup needed    610
unsolved           0
total           8760

Energy                    kWh
heat demand           21745.0
  met by the pump     17262.5
  met by the backup    4482.5
  unmet                   0.0
  unsolved                0.0
electricity            4853.7
  used by the pump     4853.7
  used by the backup      0.0
fuel                   4872.3

Seasonal COP, with the backup: 2.24

Peak backup load: 10.50 kW
Hours with unmet heat: 0

Item             Cost
electricity   1456.12
fuel           375.17
total         1831.29
backup alone  1819.96
