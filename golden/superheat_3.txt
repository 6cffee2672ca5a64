Balance point: -7.9 °C. Below it the pump falls short, and backup is needed.

Outdoor °C       Group
-21.8 and below  backup needed: off, evaporating too low
-21.7 to -8.0    backup needed
-7.9 to 16.9     pump alone
17.0 and above   no demand

Outdoor  Hours  Demand   Evap  Cond  Output  Power   COP  Backup  Group
     °C             kW     °C    °C      kW     kW            kW
    -25     12   10.50      -     -    0.00   0.00     -   10.50  backup needed: off, evaporating too low
    -20     48    9.25  -23.5  31.0    4.56   1.73  2.64    4.69  backup needed
    -15    160    8.00  -19.1  32.6    5.23   1.84  2.84    2.77  backup needed
    -10    390    6.75  -14.9  34.3    5.96   1.94  3.06    0.79  backup needed
     -5    760    5.50  -10.6  36.0    6.68   2.06  3.24    0.00  pump alone
      0   1350    4.25   -6.4  37.9    7.50   2.16  3.48    0.00  pump alone
      5   1420    3.00   -2.3  39.8    8.34   2.27  3.68    0.00  pump alone
     10   1380    1.75    1.8  41.9    9.23   2.37  3.89    0.00  pump alone
     15   1340    0.50    5.8  44.1   10.17   2.46  4.13    0.00  pump alone
     20   1900    0.00    9.8  46.2   11.10   2.58  4.31    0.00  no demand

Group          Hours
no demand       1900
pump alone      6250
backup needed    610
unsolved           0
total           8760

Energy                    kWh
heat demand           21745.0
  met by the pump     20641.6
  met by the backup    1103.4
  unsolved                0.0
electricity            7120.2
  used by the pump     6016.8
  used by the backup   1103.4

Seasonal COP, with the backup: 3.05
