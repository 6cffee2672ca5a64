Balance point: -8.0 °C. Below it the pump falls short, and backup is needed.

Outdoor °C       Group
-20.1 and below  backup needed: off, evaporating too low
-20.0 to -8.1    backup needed
-8.0 to 16.9     pump alone
17.0 and above   no demand

   Outdoor  Hours  Demand   Evap  Cond  Output  Power   COP  Backup  Group
        °C             kW     °C    °C      kW     kW            kW
-25 to -20     13    9.72      -     -    0.00   0.00     -    9.72  backup needed: off, evaporating too low
-20 to -15     70    8.57  -22.3  31.5    4.77   1.76  2.71    3.80  backup needed
-15 to -10    232    7.38  -17.5  33.3    5.55   1.88  2.95    1.84  backup needed
   -5 to 0   1045    4.87   -8.5  37.0    7.14   2.11  3.38    0.00  pump alone
    0 to 5   1465    3.68   -4.6  38.9    7.94   2.21  3.59    0.00  pump alone
   5 to 10   1420    2.38   -0.3  41.0    8.83   2.33  3.79    0.00  pump alone
  10 to 15   1327    1.15    3.6  43.1    9.75   2.42  4.03    0.00  pump alone
  20 to 25    943    0.00   10.8  47.1   11.45   2.61  4.38    0.00  no demand

Group          Hours
no demand        943
pump alone      5257
backup needed    315
unsolved           0
total           6515

Energy                    kWh
heat demand           17839.1
  met by the pump     17020.7
  met by the backup     818.4
  unsolved                0.0
electricity            5669.4
  used by the pump     4851.0
  used by the backup    818.4

Seasonal COP, with the backup: 3.15
